# Notes

## Rules that always hold

### Who may see and do what
- A **customer** asks questions, adds to them and closes them. They see only their own, with the replies that were sent. An agent who asks a question is its customer, and can't open it at the desk.
- An **agent** sees and answers customers' questions, and sees their own grid.
- A **senior** is an agent who also sees everyone's grids, reviews drafts and checks the replies that went straight out. Seniors look after the topics, move a question to another topic, and may close one.
- An **admin** is a senior who also invites people, gives roles and disables accounts. Only admins see email addresses.
- A draft, a verdict and a comment are private to the reply's author and the seniors. A customer never sees one, and can't tell that there is one, apart from what a senior who asked can guess from the grids.

### Conversations
- What's been said in a conversation is never changed or removed.
- A person may write 50 messages as a customer in any 24 hours, over all their questions and whatever their role. Asking is one message, and each stops counting exactly 24 hours after it was saved.
- A question holds at most 200 of its customer's messages, including the first.
- Those two limits count every customer's message, however old the build that saved it, and no reply. Nobody gets past either, even by sending at the same moment or across a restart, and neither stops anyone reading or closing.
- A message that's refused for a limit saves nothing, counts for nothing and reopens nothing, and the refusal depends on nothing secret.
- Nobody can submit a message, a name, a subject or a required comment that's blank, which means that it has only white space and invisible characters. Where text is optional, a blank removes a signature, is no comment, and as a search finds everything.

### Trust
- Whether a reply is held depends solely on its author's record in that topic when it's submitted. That goes for corrections too, and rank earns nothing.
- Every reply is held until its author has five passes in a row in that topic, in the order in which they're reviewed. A rewrite is a new draft, and its pass can be the first of the next five.
- After that, three replies go straight out, the fourth is held as a spot check, and so on. An agent is told when a spot check is next, and isn't stopped while one waits.
- Any returned draft, even a spot check, puts its author back to no passes, in that topic alone.
- A flag does the same if the reply's author has been trusted in that topic without a break since it was sent. Otherwise their standing stays.
- A reply counts in the topic that it was submitted under, even if its question is then moved.
- Nothing else changes a record. Fine changes no standing, and nobody can hand out trust, not even an admin.

### Drafts
- A reviewer can pass only the exact wording that they read, with its signature, and that's what the customer gets.
- A draft is reviewed once, and isn't returned without a comment. Its possible reviewers are the seniors and admins who have accepted their invitation, aren't disabled, didn't write it and didn't ask the question.
- A reply that would be held, even as a spot check, is refused if it would have no possible reviewer. That changes no record, and doesn't take the question on. Lacking a reviewer never sends a draft out, and never stops a reply that would go straight out.
- A draft stays held until it's reviewed, even if it's reworded, loses its last reviewer, or its author earns or loses trust. It can't be withdrawn, and nobody can send another reply past it.
- Only its author can reword a draft, and only while it's held.
- Nobody sends straight out what they can see was returned or flagged on that question, however it's spaced or signed. Two replies have the same wording if they match, each with or without its signature, once invisible characters are dropped, each run of white space is read as one space, and both ends are trimmed.

### Visits
- If someone else adds a message during a visit to a screen, the next press there to reply, reword, review, check, drop a correction or close is stopped once. That includes a customer's This is solved, but not their own next message. A passed draft is added by its reviewer, so it stops its author.
- A review is also stopped once if the draft's words or signature change during the visit, even if they're changed back. Saving a draft as it was stops nothing.
- A stop says why, saves nothing and keeps what's typed. Neither time nor another button cancels it, and nor does a press that's refused for another reason.
- A visit goes on through Back, Forward, a reload, signing in again, and opening its address in the same tab. Following a link to the screen starts a new visit, unless words that were typed there are still unsaved.

### Signatures
- Only its owner sets or removes a signature, and not even an admin can do it for them. Customers have none, and are refused if they try.
- The desk adds at most one signature to a reply or a correction, and never anyone's but its author's. Comments aren't signed, and nor is what anyone writes as a customer.

### Checks and corrections
- Only a reply that went straight out can be checked, only once, and only by a senior who neither wrote it nor asked the question. They mark it Fine or flag it, even if the question is closed. A flag has a comment, and says whether the customer is owed a correction.
- A correction is owed until a reply goes out on that question that the flagged reply's author or a senior submitted after the flag, or until a senior who could have flagged the reply drops it. Closing doesn't end it, and dropping it leaves the flag and the standing as they are.
- Checking a reply or dropping its correction changes nothing in any conversation. It tells customers and other agents nothing, apart from what a senior who asked can see in the grids.

### The inbox
- Each question that an agent may handle is in exactly one of To answer, In review, Answered and Closed.
- Answered never hides a held draft, or a returned one that's waiting for that agent's rewrite.
- A question is never marked Answered while it has a customer's message that came after every sent reply was worded. So if the customer writes while a draft is held, they still need a reply after the pass, unless the draft was reworded since.
- While a correction is owed, the flagged reply's author and the seniors find its question in To answer, even if it's answered or closed, or in In review while a draft is held. That's only if they may handle the question. Other agents find it where they would without the flag.

## Other rules

### Text
- A message or a reply may have 5,000 characters, a comment 2,000, a signature 200, a subject 120, a person's name 100, a topic's name 30 and its hint 100.
- The invisible characters are those that Unicode calls default ignorable, and U+FFF9 to U+FFFC.
- Blank text that an earlier build saved stays as it is, and a held draft of it can be passed or returned. Rewording that draft, or editing a topic with such a name, needs something visible.
- A signature may have any number of lines, and is counted once white space and U+FEFF are trimmed from both ends. Someone who is made a customer can't see or change theirs, and has it back if they return to the desk.
- A reply gets the signature that its author has when they submit or reword it, so a new signature reaches a held draft only by rewording. The desk sees it as part of a held or returned draft too.
- The signature comes after one blank line, which takes the place of any white space and U+FEFF at the end of what was typed. Other invisible characters stay.
- The box for a reply, a rewording or a rewrite has only what's typed, with the author's current signature under it. The limit is for what's typed, and an empty box is refused.

### Questions
- A message past the daily allowance is refused with how long to wait, rounded up to a minute. One past its question's limit is refused with advice to ask a new question, which wins if both apply. What was typed stays in the form.
- Replying to a question takes it on. Another agent has to take it over before they can reply, which any agent may do.
- A closed question reopens if the customer writes. It takes no new replies, except from the flagged reply's author and the seniors while a correction is owed, and it then stays closed for its customer. A draft that was already held is still reviewed, and is sent if it's passed.
- The customer is mailed a link when a reply goes out, unless their account is disabled. The mail has none of the conversation in it.
- A new desk has four topics. Topics are retired and never deleted, one always stays open, and no two share a name. Case, extra spaces and invisible characters don't make a new one.

### Folders
- A question that isn't closed is in In review while a draft is held, even if it was answered before.
- If its latest draft was returned, it's in To answer and marked Returned for that draft's author and the seniors, until another reply is submitted. Closing it takes it out, and reopening it brings the mark back. Other agents aren't told, and find it where they would without the draft.
- In To answer, a question that's owed a correction is marked Returned if its latest draft was returned and the viewer may read that, and otherwise Correction owed.
- Mine has those of an agent's To answer and In review questions that they have taken on.
- Since is when the customer's status last changed, so a draft doesn't move it. To answer, Mine and In review have the earliest first, and the other folders the latest.

### Reviews and checks
- A reworded draft keeps its place in the queue.
- If an agent's reply would be refused for lack of a reviewer, the reply form warns that an admin has to add another senior. So does the refusal, and what was typed stays. A held draft that has lost its last reviewer gives the same warning to those who may read it, until it has one.
- Sent alone lists for seniors the replies that went straight out, apart from their own and those on questions that they asked. Its tabs are Unchecked, Fine and Flagged. Each has the latest sent first, 25 to a page, and can be filtered by agent and by the topic that the reply was submitted under.
- Whoever checks a reply second is told who was first. The form says whether a flag would start the count again, and owes a correction by default.
- A draft that was held before a flag isn't its correction, even if it's reworded afterwards. Whether a senior submitted a reply goes by their role when they submitted it.
- For a reply from before there were checks, a break in trust from back then is a return in that topic that's dated no earlier than the reply.
- A grid shows the latest ten comments that its viewer may read, from reviews and checks. A tile's Sent alone counts every reply that went straight out, and Flagged counts those of them that were flagged.
