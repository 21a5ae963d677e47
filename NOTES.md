# Notes

## Open questions
- Should U+FEFF stay at the end of a signed reply? It's invisible, and those stay, but it's also trimmed from a signature. For now it's trimmed from both.
- Should a senior be able to pass a draft that an earlier build saved with only invisible text? For now they can, and the customer gets what the senior saw.

## Rules that always hold

### Who may see and do what
- A **customer** asks questions, adds to them and closes them. They see only their own, with the replies that were sent.
- An **agent** sees and answers customers' questions. They see their own drafts, the comments on those, and their own grid.
- A **senior** is an agent who also sees everyone's drafts and grids, passes or returns drafts, and checks replies that went straight out. Seniors look after the topics, move a question to another topic, and may close one.
- An **admin** is a senior who also invites people, gives roles and disables accounts. Only admins see email addresses.

### A customer's limits
- A person may write 50 messages as a customer in any 24 hours, over all their questions and whatever their role. Asking is one message, and each stops counting exactly 24 hours after it was saved.
- A question holds at most 200 of its customer's messages, including the first.
- Nobody gets past either limit, even by sending at the same moment or across a restart, and a refusal depends on nothing secret.
- A refused message saves nothing, counts for nothing and reopens nothing.
- Replies use up neither limit, and reading and closing always work.
- Messages from before there were limits count, and all of them stay.

### Drafts
- A customer never sees a held or returned draft or a comment, and can't tell that there is one.
- A comment is private to the draft's author and the seniors. Other agents don't see it.
- A reviewer can pass only the exact wording that they read, with its signature, and that's what the customer gets.
- Only a senior reviews a draft, and never their own. A draft is reviewed once, and isn't returned without a comment.
- A draft's possible reviewers are the seniors and admins who have accepted their invitation, aren't disabled, didn't write it and didn't ask the question.
- A reply that would be held, even as a spot check, is refused if it would have no possible reviewer. That changes no record, and doesn't take the question on.
- Lacking a reviewer never sends a draft out, and doesn't stop a reply that would go straight out.
- Only its author can reword a draft, and only while it's held.
- A held draft can't be withdrawn, and nobody can send another reply past it, so a check can't be dodged.
- Nobody sends straight out what they can see was returned or flagged on that question, however it's spaced or signed.
- What's been said in a conversation is never changed or removed.

### Visits
- A reviewer's first press never passes wording that changed during their visit.
- Nobody's first press answers or closes a question past a message that someone else added during their visit.

### Blank text
- Nobody can submit a message, a name, a subject or a required comment that has only white space and invisible characters.

### Signatures
- Only its owner sets or removes a signature, and not even an admin can do it for them. Customers have none, and are refused if they try.
- The desk adds at most one signature to a reply, and never anyone's but its author's.
- Corrections are signed like any reply. Comments aren't, and nor is what anyone writes as a customer.

### Checks
- Only a reply that went straight out can be checked, only once, and only by a senior who neither wrote it nor asked the question. They mark it Fine or flag it, even if the question is closed, and a flag has a comment.
- A check's verdict and comment are private to the reply's author and the seniors.
- Checking a reply or dropping its correction changes nothing in any conversation. It tells customers and other agents nothing, apart from what a senior who asked can see in the grids.

### Corrections
- The senior who flags a reply says whether its customer is owed a correction.
- Each correction is owed until a reply goes out on that question that the flagged reply's author or a senior submitted after the flag, or until a senior who could have flagged the reply drops it. Closing doesn't end it, and dropping it leaves the flag and the standing as they are.
- An owed correction is always in To answer or In review for its author and the seniors, if they may handle the question.
- A correction is an ordinary reply, and is held or sent by its author's record.

### The inbox
- Each question that an agent may handle is in exactly one of To answer, In review, Answered and Closed.
- Answered never hides a held draft, or a returned one that's waiting for that agent's rewrite.
- A question is never marked Answered while it has a customer's message that came after every sent reply was worded.

### Trust
- Whether a reply is held depends solely on its author's record in that topic when it's submitted.
- Rank earns nothing. A senior's own replies are held like anyone's, and another senior or an admin has to read them.
- Every reply is held until its author has five passes in a row in that topic, in the order in which they're reviewed.
- A rewrite is a new draft, and its pass can be the first of the next five.
- After that, three replies go straight out, the fourth is held, and so on.
- An agent is told when a spot check is next, and isn't stopped while one waits. Their next three replies in that topic go straight out.
- Any returned draft, even a spot check, puts its author back to no passes, in that topic alone.
- A flag does the same, in the topic that the reply was submitted under, if its author has been trusted there without a break since it was sent. Otherwise their standing stays.
- A check never gives trust, and Fine changes no standing. Drafts that were held before a flag stay held, and count as usual.
- Nothing else changes a record. Nobody can hand out trust, not even an admin.

## Other rules
- A message past the daily allowance is refused with how long to wait, rounded up to a minute. One past its question's limit is refused with advice to ask a new question, which wins if both apply. What was typed stays in the form.
- A question that isn't closed is in In review while a draft is held, even if it was answered before.
- If its latest draft was returned, it's in To answer for that draft's author and the seniors, until another reply is submitted or it's closed. Other agents aren't told, and find it where it was before the draft.
- If the customer reopens such a question, it's in everyone's To answer, and is still marked Returned for the author and the seniors.
- While a correction is owed, the flagged reply's author and the seniors find its question in To answer, even if it's answered or closed, or in In review while a draft is held. In To answer it's marked Returned if its latest draft was returned and they may read that, and otherwise Correction owed. Other agents find it where they would without the flag.
- Mine has those of an agent's To answer and In review questions that they have taken on. The counts follow the folders.
- Since is when the customer's status last changed, so a draft doesn't move it. To answer, Mine and In review have the earliest first, and the other folders the latest.
- Replying to a question takes it on. Another agent has to take it over before they can reply, which any agent may do.
- A visit to a screen goes on through Back, Forward, a reload, signing in again, and opening its address in the same tab. Following a link to the screen starts a new visit, unless words that were typed there are still unsaved.
- If someone else adds a message during a visit, the next press to reply, reword, review, check, drop a correction or close is stopped once. That includes a customer's This is solved, but not their own next message. A passed draft is added by its reviewer, so it stops its author.
- A review is also stopped once if the draft's words or signature change during the visit, even if they're changed back. Saving a draft as it was stops nothing.
- A stop says why, saves nothing and keeps what's typed. Neither time nor another button cancels it, and nor does a press that's refused for another reason.
- If an agent's reply would be refused for lack of a reviewer, the reply form warns that an admin has to add another senior. So does the refusal, and what was typed stays.
- A held draft that has lost its last reviewer stays held, and can still be reworded. Its ticket gives the same warning to those who may read the draft, until it has one.
- A reworded draft stays held and keeps its place in the queue. So does a draft whose author earns trust while it waits.
- A draft counts in the topic that it was submitted under, even if its question is then moved.
- A signature has up to 200 characters, on any number of lines, once white space is trimmed from both ends. Saving a blank one removes it. Someone who is made a customer can't see or change theirs, and has it back if they return to the desk.
- A reply gets the signature that its author has when they submit or reword it, so a new signature reaches a held draft only by rewording. The desk sees it as part of a held or returned draft too.
- The signature comes after one blank line, which takes the place of every kind of white space at the end of what was typed, as trimmed from a signature. Other invisible characters stay, and a reply with no signature goes out as typed.
- The box for a reply, a rewording or a rewrite has only what's typed, with the author's current signature under it. The limit of 5,000 characters is for what's typed, and an empty box is refused.
- A reply repeats a returned or flagged one if they have the same wording, taking each with or without its signature. So changing a signature doesn't make a new wording, and nor does moving words into or out of it.
- Two wordings are the same if they match once invisible characters are dropped, each run of white space is read as one space, and both ends are trimmed. Any other change makes a new one, even of case. That's only for comparing with returned drafts and flagged replies, so a pass needs the exact text, and the customer gets it as it was typed.
- The invisible characters are those that Unicode calls default ignorable, and U+FFF9 to U+FFFC.
- Text with only white space and invisible characters is blank. It removes a signature, is no comment with a pass or Fine, and as a search it finds everything. Text with anything visible is saved as it was typed.
- Such text that an earlier build saved stays as it is, and a held draft of it can still be passed or returned. Rewording that draft, or editing a topic with such a name, needs something visible.
- If the customer writes while a draft is held, the question still needs a reply after the pass, unless the draft was reworded since.
- A closed question reopens if the customer writes. It takes no new replies, except from the flagged reply's author and the seniors while a correction is owed. It then stays closed for its customer, who gets the reply and the usual mail. A draft that was already held is still reviewed, and is sent if it's passed.
- A draft that was held before a flag isn't its correction, even if it's reworded afterwards. Whether a senior submitted a reply goes by their role when they submitted it.
- Sent alone lists for seniors the replies that went straight out, apart from their own and those on questions that they asked. Its tabs are Unchecked, Fine and Flagged. Each has the latest sent first, 25 to a page, and can be filtered by agent and by the topic that the reply was submitted under.
- Whoever checks a reply second is told who was first. A check's comment may have 2,000 characters, like a review's. The form says whether a flag would start the count again, and owes a correction by default.
- For a reply from before there were checks, a break in trust from back then is a return in that topic that's dated no earlier than the reply.
- An agent who asks a question is its customer, and can't open it at the desk. A senior who does so still sees everyone's grids, and so might guess that a draft was held or returned.
- The customer is mailed a link when a reply goes out. The mail has none of the conversation in it.
- A new desk has four topics. Topics are retired and never deleted, one always stays open, and no two share a name. Case, extra spaces and invisible characters don't make a new one.
- A grid shows the latest ten comments that its viewer may read, from reviews and checks. A tile's Sent alone counts every reply that went straight out, and Flagged counts those of them that were flagged.
