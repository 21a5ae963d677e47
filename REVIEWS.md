# Reviews
The bugs in both reviews below have since been fixed, and the owner has decided that a held draft keeps its signature. The other points for the owner are still open.

## 2027-01-08, after signatures
Cy is a customer, Ann is an agent and Sam is a senior.

### What I tried
I read all the code, and then used scenes, the built server and Chromium.
- Signatures and replies at their limits, with emoji, odd spaces, invisible characters and markup, and one signature edited in two tabs.
- Lost and late answers, outages, Back and reloads while replying, rewording, reviewing and flagging.
- A customer saving a signature, impossible pages and reply numbers, inviting a member, joining with an invited address, eight verdicts at once, and a killed server.
- 1,000 customers with 50,000 answered questions. Answered took 0.5 s, the other lists that I timed at most 35 ms, and a restart 2 s.

I didn't try an earlier build's data, a clock that's set back, or a real mail relay.

### Bugs, worst first
**1. After Back, Pass can send wording that the reviewer didn't read.**
- Input: Sam opens Ann's held "Of course.", and then clicks Review in the sidebar. Ann rewords it to "Go away.". Sam goes Back, which shows "Of course." until the server answers. That's 3 s on a line with that much delay, or as long as an outage lasts. The wording then changes with no notice, and he presses Pass and send.
- Right: that press is stopped, as it is if he never leaves the screen. SPEC.md says that a reviewer can pass only the exact wording they read.
- Seen: the first press sent "Go away." to Cy. In Chromium it did so in 3 of 3 tries by way of Review (fast, slow and cut off), 1 of 3 by Inbox and 0 of 3 by Team. On a fast line the old wording only flashes. In a scene, go offline before `tab.back()`, and it happens by way of Team or the ticket too, though not every time.

**2. A reply that was typed before the customer's latest message goes out with no warning.**
- Input: Ann is trusted, and types "Refunded.". She follows Change your signature, and Cy adds "Don't refund!". She goes Back, finds her words in the box, and presses Send.
- Right: that press is stopped once, as it is if she stays on the ticket. NOTES.md says that a question is never marked Answered while it has a message that came after every sent reply was worded.
- Seen: the first press sent the reply, and marked the question Answered. Cy's message was on the screen, but nothing said that it was new. A reload does the same, and so does following the link after the message has come.

**3. A signature alone can go out as a reply.**
- Input: Ann is trusted and has a signature. She sends a box that looks empty, and has just one pasted U+200E (a direction mark) or U+00AD (a soft hyphen).
- Right: it's refused. The ticket says that a signature alone isn't a reply, and NOTES.md calls these characters invisible.
- Seen: Cy got blank lines and her signature, and the question was marked Answered.

**4. More than one blank line can come before a signature.**
- Input: Ann sends "Yes." followed by two lines that each have just a no-break space (U+00A0), as text pasted from a mail can. A Japanese keyboard's space (U+3000) does the same.
- Right: one blank line. NOTES.md says that it takes the place of any spaces or line breaks at the end.
- Seen: three blank lines.

### For the owner to decide
I saw each of these. They look deliberate, but could hurt someone.
- Ann removes a signature that has her phone number while a draft is held. The pass still sends the number. This is NOTES.md's open question.
- A reply is flagged only for the wrong hours in its signature. Ann mends that and regains trust, but the same words with the right hours are refused as flagged.
- A flagged reply that's submitted again word for word, and passed, counts as its own correction. A trusted colleague who can't see the flag can send those words straight out.
- Changing one letter's case, or adding a full stop, lets a trusted agent send returned wording straight out.
- Ann presses Submit for review just as Sam moves the question to a topic where she's trusted. It goes straight out, though the form said that a senior would read it.
- A senior can move a question to a topic where they're trusted, reply unchecked, and move it back. One who asks a question can tell from the grids that a draft on it was returned.
- A draft that loses its last reviewer blocks every other reply. Its author is warned, but other agents are only told that it's waiting for review.
- Following Change your signature from Reword closes the editor. After Back, the unsaved words are only quoted in a notice.

## 2027-01-08, a second look
The code is the same as in the review above, so its bugs are still open. These are new.

### What I tried
I read the exports, the saved state and the screens, and then used scenes, the built server and Chromium. Only what's under Bugs went wrong.
- Other ways past the stop for a new wording or message: a session that ends, a long wait, a double click, a hidden tab, an outage, a script that loads late, and a button whose label changes.
- Data from two earlier builds, c7ddd7d and 4c6b801, with held and returned drafts, flags on older replies, and a question of 231 customer's messages.
- The daily allowance and a customer's list, with the clock set back three hours, or ten days ahead and then back.
- A local SMTP relay that defers one customer, refuses another, and is down when the server is killed. Addresses with accents, an apostrophe or a plus.
- Two admins demoting each other at once, inviting twice, ADMIN_EMAIL set to a customer's address, and joining with a member's address.
- What a customer's browser receives while a draft is held and returned (nothing), Back after someone else signs in, and a demotion with a ticket open.
- The last page of a list emptying, one topic edited by two seniors, a topic retired under the form, control characters, and the comparison of two 5,000-character drafts (0.7 s at worst).
- 55,000 questions, 1,000 held drafts and ten agents' inboxes open. Opening a ticket and closing its question took at most 10 ms.
- The main screens at a phone's width. Some scroll sideways with a name of 100 letters and no space, but a 47-character address as a name fits a ticket.

I didn't try a relay with TLS or a login, a backup, or a clock set back between an older reply and a return.

### Bugs, worst first
**1. After signing in again, Pass sends wording that the reviewer didn't read.**
- Input: Sam opens Ann's held "Of course." in Review, and types the comment "Good.". His session ends, because its 30 days are up or he changes his password on another device. While the sign-in dialog hides the screen, Ann rewords the draft to "Go away.". Sam signs in, finds the screen with his comment still there, and presses Pass and send.
- Right: that press is stopped, as it is if his session lasts. SPEC.md says that a reviewer can pass only the exact wording they read.
- Seen: the first press sent "Go away." to Cy, and counted as a pass. The new wording was on the screen, but nothing said that it had changed. It happened in 3 of 3 tries in Chromium after a password change, and in a scene after 30 days. It needs no Back, reload or slow line.
- Replying does the same. Ann types "Refunded.", her session ends, and Cy adds "Don't refund!". She signs in, and her first press of Send goes out and marks the question Answered.

**2. Ten minutes after a new message, taking the question on cancels the warning about it.**
- Input: Ann is trusted, opens a question, and types "Refunded.". Cy adds "Don't refund!". She stays on the ticket, and a little over ten minutes later presses Take it on and then Send.
- Right: Send is refused once. NOTES.md says so of any message that someone else has added since the screen was opened, and that a question isn't marked Answered while it has a message that came after every sent reply was worded.
- Seen: in Chromium the first press sent "Refunded.", with no warning, and marked the question Answered. It was stopped if she didn't press Take it on, or pressed it after only a few seconds.
- In scenes, Take it over does the same, and Ann has to press that if a colleague has the question. So does Sam's Move to a topic, followed by Close the question. Both get through after 11 minutes, and are stopped after 9.

**3. A comment, a subject or a topic's name can be wholly invisible.** This is the earlier review's third bug, in other fields.
- Input: just one U+200E, as the comment on a return, as a question's subject, or as a new topic's name.
- Right: each is refused, as a blank one is. NOTES.md says that a draft isn't returned without a comment, and calls that character invisible.
- Seen: the server accepted all three. The question's link in Cy's own list has no width, so he can't click it to open the question.

### For the owner to decide
I saw each of these. They look deliberate, but could hurt someone.
- An agent can keep every real reply out of the spot checks. Anyone can join, and she's told when a check is next. So Ann asked her own questions from a second account, earned five passes on those, and answered one of them at every fourth reply. All nine of her replies to Cy went straight out. Only Sent alone would show them to a senior.
- Five passes can all come from one question. Ann submitted "Thanks." five times under Cy's one message, and was trusted once they were passed.
- The review screen doesn't say that the customer has closed the question, or that the draft's author has been disabled. Sam passed "I will refund it." after both, and it went to Cy in Ann's name.
