# Reviews

## 2027-01-08, after signatures
Cy is a customer, Ann is an agent and Sam is a senior.

### What I tried
I read all the code, and then used scenes, the built server and Chromium.
- Signatures and replies at their limits, with emoji, odd spaces, invisible characters and markup, and one signature edited in two tabs.
- Lost and late answers, outages, Back and reloads while replying, rewording, reviewing and flagging.
- A customer saving a signature, impossible pages and reply numbers, inviting a member, joining with an invited address, eight verdicts at once, and a killed server.
- 1,000 customers with 50,000 answered questions. Answered took 0.5 s, the other lists that I timed at most 35 ms, and a restart 2 s.

I didn't try an earlier build's data, a clock that's set back, or a real mail relay.

### Bugs, worst first
**1. After Back, Pass can send wording that the reviewer didn't read.**
- Input: Sam opens Ann's held "Of course.", and then clicks Review in the sidebar. Ann rewords it to "Go away.". Sam goes Back, which shows "Of course." until the server answers. That's 3 s on a line with that much delay, or as long as an outage lasts. The wording then changes with no notice, and he presses Pass and send.
- Right: that press is stopped, as it is if he never leaves the screen. SPEC.md says that a reviewer can pass only the exact wording they read.
- Seen: the first press sent "Go away." to Cy. In Chromium it did so in 3 of 3 tries by way of Review (fast, slow and cut off), 1 of 3 by Inbox and 0 of 3 by Team. On a fast line the old wording only flashes. In a scene, go offline before `tab.back()`, and it happens by way of Team or the ticket too, though not every time.

**2. A reply that was typed before the customer's latest message goes out with no warning.**
- Input: Ann is trusted, and types "Refunded.". She follows Change your signature, and Cy adds "Don't refund!". She goes Back, finds her words in the box, and presses Send.
- Right: that press is stopped once, as it is if she stays on the ticket. NOTES.md says that a question is never marked Answered while it has a message that came after every sent reply was worded.
- Seen: the first press sent the reply, and marked the question Answered. Cy's message was on the screen, but nothing said that it was new. A reload does the same, and so does following the link after the message has come.

**3. A signature alone can go out as a reply.**
- Input: Ann is trusted and has a signature. She sends a box that looks empty, and has just one pasted U+200E (a direction mark) or U+00AD (a soft hyphen).
- Right: it's refused. The ticket says that a signature alone isn't a reply, and NOTES.md calls these characters invisible.
- Seen: Cy got blank lines and her signature, and the question was marked Answered.

**4. More than one blank line can come before a signature.**
- Input: Ann sends "Yes." followed by two lines that each have just a no-break space (U+00A0), as text pasted from a mail can. A Japanese keyboard's space (U+3000) does the same.
- Right: one blank line. NOTES.md says that it takes the place of any spaces or line breaks at the end.
- Seen: three blank lines.

### For the owner to decide
I saw each of these. They look deliberate, but could hurt someone.
- Ann removes a signature that has her phone number while a draft is held. The pass still sends the number. This is NOTES.md's open question.
- A reply is flagged only for the wrong hours in its signature. Ann mends that and regains trust, but the same words with the right hours are refused as flagged.
- A flagged reply that's submitted again word for word, and passed, counts as its own correction. A trusted colleague who can't see the flag can send those words straight out.
- Changing one letter's case, or adding a full stop, lets a trusted agent send returned wording straight out.
- Ann presses Submit for review just as Sam moves the question to a topic where she's trusted. It goes straight out, though the form said that a senior would read it.
- A senior can move a question to a topic where they're trusted, reply unchecked, and move it back. One who asks a question can tell from the grids that a draft on it was returned.
- A draft that loses its last reviewer blocks every other reply. Its author is warned, but other agents are only told that it's waiting for review.
- Following Change your signature from Reword closes the editor. After Back, the unsaved words are only quoted in a notice.
