# Earning the Send Button

This is a help desk for a team that wants to read a new agent's replies before its customers do, until that agent has earned the right to answer alone. It's a web app with its own server.

Customers ask questions under a topic, such as Billing, and agents write the replies. At first each reply is held as a draft, and a senior either passes it to the customer or returns it with a private comment. After five passes in a row in a topic, the agent's replies there go straight out, apart from every fourth, which is held as a spot check. A returned draft starts the count again.

Seniors can also check a reply after it has gone straight out, and mark it Fine or flag it. A flag ends the trust under which that reply was sent, and can leave the customer owed a correction. Agents can save a signature, which goes under each of their replies. NOTES.md has all the rules.

## Trying it
The desk is written in Stet, and needs the `stet` command and Node 22.15 or later. Start it from this folder:

    ADMIN_EMAIL=admin@example.com ADMIN_PASSWORD=try-the-desk stet run

It saves its data in the folder data/, and prints each mail in the terminal instead of sending it, on the lines that say `mail:`. Once it prints `ready 8080`, open http://127.0.0.1:8080 and play three people in turn. The Sign out button is the icon beside your name.

1. **The admin invites an agent.** Sign in as `admin@example.com` with the password `try-the-desk`. Go to People, and press Invite someone. Enter the name `Ann` and the email `ann@example.com`, leave the role as Agent, and press Invite. Sign out.
2. **A customer asks a question.** Press Create an account. Enter `cy@example.com`, the name `Cy` and the password `try-the-desk`, and press Join. Copy the code from Cy's mail in the terminal into the form, and press Join again. Choose Billing, write a subject and a question, and press Send question. Sign out.
3. **The agent writes a draft.** Open the link in Ann's mail, which is further up in the terminal, under "You're invited". Enter the password `try-the-desk`, press Set password, and then press Sign in with it and sign in as `ann@example.com`. Open Cy's question in the inbox, write a reply, and press Submit for review. Sign out.
4. **A senior passes it.** An admin is also a senior, so sign in as `admin@example.com` again. Go to Review, press Read the next draft, and press Pass and send.

Cy now has the reply, and Ann's My trust screen says "1 of 5 passes in a row" under Billing. Press Ctrl+C in the terminal to stop the server.

If you change the code, `stet test` runs the tests and `stet prove` checks the proofs. AGENTS.md says what to keep in mind.

## What's proved
`stet prove` shows that these are true for every input, apart from where a sentence says that something is only tested. The proofs are about the server, and not the page. Most of those about what's saved hold for every change that the server can make, including one that's added later. Those about what a call returns or refuses cover today's calls.

The first three groups are the promises in the owner's brief, SPEC.md.

### Customers never see a held or returned draft
- A message is either the customer's own, or a reply that has just been passed or sent straight out. Every such reply becomes a message, and no message is changed or removed.
- Holding, rewording or returning a draft changes nothing in any conversation, and no other reply overtakes a held one.
- A customer's list, conversations, profile and topics are the same whatever the drafts, checks, comments, corrections, records and assignees are. So are the results and refusals of asking, following up and closing, and the questions and messages that those save.
- The one function that gives out a draft or a check gives it only to its author and to seniors, and never to whoever asked the question. The compiler checks which functions may open a private row, and src/main.stet lists them.

### A reviewer can pass only the exact wording that they read
- When Pass succeeds, any message that it adds has the wording that the reviewer's page sent with it, including the signature.
- Only a senior other than its author reviews a draft, only once, and without changing a word. A return has a comment.
- Each change to a draft's words or signature is counted.
- Replying, rewording, reviewing, checking, dropping a correction and closing succeed only if the page says that every message has been read. A review also needs it to say so of every rewording.

The server goes by what the page says has been read. That the page leaves out whatever came while the screen was open is only tested.

### Only an agent's record in the topic decides whether a reply is held
- Whether a reply is held depends only on its author's record in the question's topic, as it was when they submitted it.
- Whatever an agent's history in a topic, their replies are held until they have five passes in a row, and then go straight out apart from every fourth. A return, or a flag that ends trust, starts the count again.
- Each submission, pass and return is counted once in that record. Nothing else changes it but a flag, which can only put a trusted author back to no passes.
- A flag ends trust if, and only if, its reply's author has been trusted in that topic ever since the reply was sent. For a reply from before the desk had checks, finding an earlier break in trust is only tested.

### Drafts
- A draft is accepted only if someone could then review it: a senior or an admin who has accepted their invitation, isn't disabled, didn't write it and didn't ask the question.
- Nobody sends straight out wording that they can see was returned or flagged on that question. That's proved for an exact copy, of what was typed or of the whole signed reply. Catching other spacing, invisible characters, or words moved into or out of the signature is only tested.

### Checks and corrections
- Only a reply that went straight out is checked, only once, without changing a word, and by a senior who neither wrote it nor asked the question. A flag has a comment.
- Checking a reply or dropping its correction changes nothing in any conversation.
- A flag leaves a correction owed if, and only if, its senior says so. A reply to a closed question succeeds only while one is owed there, and only for the flagged reply's author or a senior.
- Only a flag makes a correction owed. It stays owed until the flagged reply's author or a senior submits a new reply and that goes out, or until a senior who could have flagged it drops it.

### Text and signatures
- A customer's message is saved as it was typed, with no signature. A submitted reply is saved as it was typed too, with its signature kept separately. The same for rewording is only tested.
- A reply's message is its exact text, followed once by its signature if it has one. A blank line comes between them, and only white space or a byte order mark is dropped from the text's end. That includes all its plain spaces and line breaks. That no other kind is left, such as a no-break space, is only tested.
- A reply has the signature that its author had when they submitted or last reworded it, or none if they had none. A review or a check never changes it.
- Only its owner sets or removes a signature, and never a customer.
- No new name, topic's name, subject, customer's message, wording, signature, or comment on a return or a flag looks blank. Which characters that test takes for white space or invisible is only tested. Text that an earlier build saved is left as it is, and its held draft can still be passed.

### Who may see and do what
- A customer's list has just their own questions, and a conversation has only that question's messages. Reading, adding to or closing someone else's question is refused exactly as if it didn't exist.
- A customer changes only their own questions.
- The inbox, tickets and their warnings, replies, reviews, triage, an agent's grid and saving a signature all refuse a customer, in the same words whatever is saved.
- Sent alone, checking and dropping refuse everyone but a senior in the same way. No row of Sent alone is the viewer's own reply, or on a question that they asked.
- A grid goes only to its agent and the seniors, and the team's only to seniors. A comment in a grid is on the viewer's own reply, unless they're a senior, and is never on a question that they asked.

### A customer's limits
- No question takes a message from its customer once it has 200 of theirs.
- Given text that isn't blank or too long, asking under an open topic, or adding to your own question, is refused if your daily allowance is used up or the question has 200 of your messages, and for no other reason. Working out the allowance is only tested.

### The inbox
- A customer's message leaves their question waiting. A waiting question becomes answered when, and only when, a reply goes out that was submitted or reworded after all its messages. Only its customer or a senior closes it, and its date under Since changes only with its status.
- So a customer's message that no reply has answered keeps its question in To answer or In review until it's closed, for every agent but one who asked it.
- An agent may handle any question that they didn't ask. Each of those is in exactly one of To answer, In review, Answered and Closed. Those folders and Mine have just the questions that NOTES.md says, and their counts are their sizes.
- A question isn't in an agent's Answered while its latest draft is held, or is theirs and was returned.
- An owed correction is in To answer or In review for its author and every senior, if they may handle the question. It doesn't move the question for any other agent.

### Where the proofs stop
- They take Stet's store, sign-in and new ids on trust, and say nothing of a panic, a full server or how long a call takes.
- That no waiting customer is lost is proved of a new desk and of each change to it.
- The proofs about what a customer can reach or tell cover the calls that src/privacy.stet and src/secrecy.stet list. A new call has to be added there.
- A saved message has its reply's number, which shows how many drafts came before it. No line of a conversation shows that number, but that it leaks in no other way is only tested.
- A draft can lose its last reviewer while it waits, as after a demotion. It then stays held until it has another.

## What's checked at run time
These are checked on every change, and aren't proved:
- Only an admin can set someone else's name.
- A customer writes at most 50 messages in any 24 hours.
- A flag on a reply from before there were checks ends trust just when no break is found. That check shares its search with the code.

## What's only tested
- Everything on the page is only tested, including each count and list, and that Pass sends the wording that's on the screen.
- A new message or wording stops the next press, once. src/whole_visits.tests draws whole visits to each screen, and compares them with a plain model.
- A folder has no question twice, and its rows are ordered, searched and split into pages correctly.
- The right messages count towards the daily allowance, and a refusal says how long to wait. src/rules/floods.tests compares both with a plain list.
- A draft that does have a reviewer isn't refused, and the right agents are warned when there's none.
- Each tab and filter of Sent alone has the right replies, in order. test/sent_alone.py times a page with 20,000 replies on the built server.
- Another agent's tickets and refusals say nothing of a check or a correction. src/ledger.tests compares trust, corrections and the inbox's marks with a plain model.
- The other honest calls succeed, and the rest are refused in plain words.
- A conversation leaves out no message, and a grid has the right totals and the right ten comments.
- The limits on text count characters and not bytes.
- A signature is trimmed before it's counted, a blank one removes it, and comments and mail aren't signed.
- Only admins see email addresses, and joining, signing in and passwords give away no draft or question.
- An invitation can be withdrawn, and an account can be disabled and enabled again.
- Wordings that differ only in spacing or invisible characters count as the same, and no two topics share a name.
- Text that looks blank is refused in the same words as a blank, and finds every row as a search. test/old_data.py starts the built server on such text from an earlier build.
- Mail goes to the right people, and a lost answer, a crash or a restart neither loses a change nor repeats it.
- People who act at the same moment get answers that some order of their calls explains. With `--thorough`, each of the chosen races runs about 200 times, with different delays and orders. So does a generated one, which src/races.tests compares with a plain model.

## What it doesn't stop
These limits are known, and the desk leaves them as they are.
- A senior may move a question and then answer it, since customers often pick the wrong topic. So they can move it to a topic where they're trusted, reply unchecked, and move it back.
- Seniors may ask questions, and still see the grids. So they can tell when a draft on their own question is returned, or a reply there is flagged.
- An agent with a second account can spend passes and spot checks on their own questions. Five passes can all come from one question.
- A full stop or a change of case makes returned wording new. Words that were flagged only for their signature stay refused.
- A reply goes straight out if its question is moved to a trusted topic just as Submit for review is pressed.
- The review screen doesn't say that the question is closed, or that the draft's author is disabled.
- Leaving Reword for Change your signature closes the editor, and the unsaved words are then only quoted.
- An agent who can't see a flag may send the flagged wording again, since refusing it would tell them.
- Any reply that its author or a senior submits after the flag counts as the correction, whatever it says.
- A new tab starts a new visit, even if it brings back words that were typed in a closed one. So its first press isn't stopped for a change from before it opened. A reload does the same in a browser that won't store anything.
- An agent who also types their name under a reply has it twice.
- A reply from before there were checks is compared with the returns from back then by their dates. If the server's clock was set back between the two, a flag can cost a restart that it shouldn't, or miss one.
- A subject that an earlier build saved with only invisible text stays so. The desk can open that question, but its customer has no words to click in their list, and needs the keyboard or a reply's mail.
- A start doesn't check the rows that an earlier release saved.

## Where things are
The server is in src/, the page is in site/, and what both use is in share/.

- share/trust.stet is the rule for earning trust. Start there.
- src/state.stet has the saved tables, and src/state/ has their rows and indexes.
- src/rules/ has the rules that every change has to pass, in a file for each subject. Each begins with a list of its rules.
- src/access.stet says who may see what. src/secrecy.stet proves that drafts stay hidden, and src/privacy.stet proves that customers are kept apart.
- src/replies.stet submits and rewords, src/reviews.stet passes and returns, and src/checks.stet marks, flags and drops. src/ledger.stet saves the reply for them, counts it in a record and sends it.
- share/text_limits.stet says how long each kind of text may be, and share/blanks.stet says which text looks blank or reads the same.
- site/src/visits.stet remembers what had been read when a screen was opened, and share/stops.stet has the words that stop a press after a change.
- src/allowance.stet has a customer's limits.
- src/filing.stet says which folder of the inbox each question belongs in, and src/inbox.stet is proved against it.
- Most other files in src/ export what the screens in site/src/ call.
- The tests are in the .tests files beside the code. Their shared helpers are in src/scenes.tests and src/rules/samples.tests. The scripts in test/ run the built server.

The page uses Stet's look, data table, diff view, tabs, menus, dialog and toasts. It leaves out panes, since the review queue has nothing worth resizing and has to fold away on a phone; the combobox, since there are few topics; and shortcuts, since passing a draft shouldn't be one stray key away.

## Putting it online
Stet's pages are experimental, and `stet doc KNOWN.pages` lists their known bugs.

For a hosting service, run `stet release --verify --target x86_64-linux-gnu` and then `stet deploy docker`, which adds a Dockerfile and out/backup. Ship everything in out/, and give it these settings. `stet doc DEPLOY BACKUPS` has the rest.
- HOST=0.0.0.0 serves other machines, and PORT is 8080 by default. HOSTS lists the names that people call it by, separated by commas, such as notes.example.com or a router's nas.lan or nas.fritz.box. The server refuses any other, apart from an address or a local name such as localhost.
- STET_BEHIND_PROXY=https says that a proxy in front of it handles TLS. With no proxy, as on a local network, set it to `none`. Passwords and cookies then travel unencrypted.
- DATA is the folder that it saves in, which has to be on a disk that lasts. After the first start, set DATA_THERE=1, so that it won't start empty if that disk is missing. Back it up with `out/backup --from FOLDER --to NEW_FOLDER`, and never with cp.
- ADMIN_EMAIL and ADMIN_PASSWORD add an admin. Use a password of your own, and an address that's yours, since its mail can reset the password. Any admin can demote or disable another. If no admin can sign in, a new address adds another.
- SMTP is the mail relay's HOST:PORT, and SMTP_LOGIN is user:password@HOST if it needs a login. MAIL_FROM is the sender's address, and SITE_URL is where a mail's links lead. Without them the server starts, but nobody can join or be invited. To try a built server on your own machine, set SMTP=log.

Once this build has saved a message, a reply or a signature, an earlier one may refuse to start on the data. So take a backup before you upgrade.

Anyone can join, and the limits on writing are for each account, so they don't stop someone with many accounts from filling the server. If that's a risk, set `anyone_may_join` to false in share/joining.stet.
