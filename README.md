# Earning the Send Button

A help desk where agents earn the right to answer alone, one topic at a time. Customers ask, agents reply, and seniors pass or return the drafts that are held. After five passes in a row in a topic, an agent's replies go straight out, apart from every fourth. A returned draft starts the count again. NOTES.md has all the rules.

## Starting it
It's written in Stet, and needs Node 22.15 or later for these commands.

    ADMIN_EMAIL=you@example.com ADMIN_PASSWORD=… stet run --watch    # http://127.0.0.1:8081
    stet test
    stet prove

Sign in as the admin, and invite agents and seniors from People. Customers create their own accounts. `stet run` prints the codes and links that it would mail. Any admin can demote or disable another.

## What's proved
For every change that the server can make:
- Whether a reply is held depends only on its author's record in the question's topic, as it was when they submitted it.
- Each submission, pass and return is counted once in that record, and nothing else changes it.
- A message is either the customer's own, or the exact text of a reply that has just been passed or sent straight out. Every such reply becomes a message, and no message is changed or removed.
- Holding, rewording or returning a draft changes nothing in any conversation, and no other reply overtakes a held one.
- Only a senior other than its author reviews a draft, only once, and without changing a word. A return has a comment.

And also:
- After any history of submissions, passes and returns, a record lets a reply go straight out just when the brief says so.
- When Pass succeeds, any message that it adds has the wording that the reviewer's page sent with it.
- A customer's list and conversations are the same whatever the drafts, comments and records are.
- Each question that an agent may handle is in exactly one of To answer, In review, Answered and Closed. Those folders and Mine have just the questions that NOTES.md says, and their counts are their sizes.
- A question isn't in an agent's Answered while its latest draft is held, or is theirs and was returned.
- The one function that gives out a draft gives it only to its author and to seniors, and never to whoever asked the question. The compiler checks which functions may open a private row, and src/main.stet lists them.

The proofs take Stet's store and sign-in on trust.

## What's only tested
- Everything on the page, including that Pass sends the wording that's on the screen, and each count and list.
- Setting the status that the folders start from, that a folder has no question twice, and turning it into rows, with their order, search and pages.
- That honest calls succeed, and that the rest are refused in plain words.
- That one customer can't reach another's questions, and who may see a grid or an email address.
- That nothing else a customer can call gives away a draft, and that returned wording can't be sent straight out again.
- Mail, races, lost replies, crashes and restarts.

## Where things are
- share/trust.stet is the rule for earning trust. Start there.
- src/state.stet has the saved data and names its rules, which are in src/rules/. src/access.stet says who may see what, and src/secrecy.stet proves that drafts stay hidden.
- src/filing.stet says which folder of the inbox each question belongs in, and src/inbox.stet is proved against it.
- The other files in src/ export what the screens in site/src/ call.

The page uses Stet's look, data table, diff view, tabs, menus, dialog and toasts. It leaves out panes, since the review queue has nothing worth resizing and has to fold away on a phone; the combobox, since there are few topics; and shortcuts, since passing a draft shouldn't be one stray key away.

## Putting it online
Stet's pages are experimental, and `stet doc KNOWN.pages` lists their known bugs.

For a hosting service, run `stet release --verify --target x86_64-linux-gnu` and then `stet deploy docker`, which adds a Dockerfile and out/backup. Ship everything in out/, and give it these settings. `stet doc DEPLOY BACKUPS` has the rest.
- HOST=0.0.0.0 serves other machines, and PORT is 8080 by default. HOSTS lists the names that people call it by, separated by commas, such as notes.example.com or a router's nas.lan or nas.fritz.box. The server refuses any other, apart from an address or a local name such as localhost.
- STET_BEHIND_PROXY=https says that a proxy in front of it handles TLS. With no proxy, as on a local network, set it to `none`. Passwords and cookies then travel unencrypted.
- DATA is the folder that it saves in, which has to be on a disk that lasts. After the first start, set DATA_THERE=1, so that it won't start empty if that disk is missing. Back it up with `out/backup --from FOLDER --to NEW_FOLDER`, and never with cp.
- ADMIN_EMAIL and ADMIN_PASSWORD add an admin. Use an address that's yours, since its mail can reset the password. If no admin can sign in, a new address adds another.
- SMTP is the mail relay's HOST:PORT, and SMTP_LOGIN is user:password@HOST if it needs a login. MAIL_FROM is the sender's address, and SITE_URL is where a mail's links lead. Without them the server starts, but nobody can join or be invited. To try a built server on your own machine, set SMTP=log.

Anyone can join, and nothing limits how many questions they ask. On the open internet, set `calls_per_tenant` in src/routes.stet (`stet doc OVERLOAD`).
