@import "stet/look";

@palette { color: #3451b2 }

:root { --radius: 10px }

/* The frame */
.shell nav a { position: relative }
.shell nav .count { position: absolute; inset-inline-end: 0.5rem; background: var(--primary); color: var(--primary-foreground) }
.account { flex-wrap: nowrap; justify-content: space-between }
.account > a { display: flex; align-items: center; gap: 0.5rem; min-width: 0; color: inherit; text-decoration: none }
.account .wide-only { overflow: hidden; text-overflow: ellipsis; white-space: nowrap }

@media (max-width: 48rem) {
  .shell nav .count { inset-inline: calc(50% + 0.4rem) auto; top: 0.1rem; scale: 0.85 }
}

/* Signing in */
.doorway { max-width: 28rem; padding-top: 10vh }
.doorway .brand { display: flex; align-items: center; gap: 0.5rem; font-size: 1.25rem; font-weight: 650; text-decoration: none }
.sign-in { width: 100% }
.signed-out { visibility: hidden }
.sign-in-again { width: 26rem; border: 0; background: none; box-shadow: none }
.sign-in-again[open] { display: grid; gap: 1rem }
.sign-in-again > .row { order: -1 }
.sign-in-again::backdrop { background: var(--background) }
fieldset[name=code] { display: contents }

/* Topics */
.topic-form { display: flex; flex: 1; flex-wrap: wrap; align-items: end; gap: 0.75rem; max-width: none }
.topic-form > button { align-self: end }
.topic-form > div { flex: 1 1 10rem }
.topic-form > div + div { flex: 2 1 16rem }

/* Asking */
.home { --gap: 2.5rem; --column-width: 22rem; align-items: start }
.topic-choices { display: grid; grid-template-columns: repeat(auto-fill, minmax(12rem, 1fr)); gap: 0.5rem }
.topic-choices label { align-items: start; padding: 0.7rem 0.8rem; border: 1px solid var(--border); border-radius: var(--radius); cursor: pointer }
.topic-choices label:has(:checked) { border-color: var(--ring); background: var(--selected) }
.topic-choices small { display: block; color: var(--muted-foreground) }

/* Conversations */
h1, .list a { overflow-wrap: anywhere }
textarea { min-height: 7rem }
.follow-up { max-width: none; margin-top: 1.5rem }
.back { display: flex; align-items: center; gap: 0.35rem; width: fit-content; text-decoration: none }
.conversation { display: grid; grid-template-columns: minmax(0, 1fr); gap: 0.85rem; padding: 0; list-style: none }
.message { display: grid; gap: 0.6rem; margin: 0; padding: 1rem; border: 1px solid var(--border); border-radius: var(--radius); background: var(--card) }
.message.reply { margin-inline-start: min(2rem, 4vw); border-color: transparent; background: var(--selected) }
.message.draft { margin-inline-start: min(2rem, 4vw); border: 1.5px dashed var(--input) }
.message.held { border-color: var(--warning-mark) }
.byline { --gap: 0.5rem }
.wording { margin: 0; white-space: pre-wrap; overflow-wrap: anywhere; line-height: 1.6 }
.verdict { --tone: var(--success); display: grid; gap: 0.35rem; padding: 0.6rem 0.8rem; border-radius: 0.5rem; background: var(--success-soft) }
.verdict.faulted { --tone: var(--destructive); background: var(--destructive-soft) }
.verdict .byline > :is(svg, strong) { color: var(--tone) }

/* The inbox */
.count { min-width: 1.35rem; padding: 0 0.4rem; border-radius: 1rem; background: var(--accent); color: var(--foreground); font-size: 0.75rem; font-weight: 600; line-height: 1.35rem; text-align: center }
.route { display: inline-flex; align-items: center; gap: 0.35rem; vertical-align: middle }
.two-lines { display: grid; padding-block: 0.25rem }
.two-lines > a { font-weight: 550 }

/* Tickets */
.ticket { display: flex; flex-wrap: wrap; align-items: start; gap: 1.5rem }
.ticket > div { flex: 100 1 26rem; min-width: 0 }
.ticket > aside { flex: 1 1 18rem }
.ticket > aside h2 { font-size: 0.95rem }
.triage { gap: 0.6rem }
.triage > button { width: 100% }
button.send:enabled { border-color: transparent; background: var(--success); color: var(--background) }

/* Reviewing */
.review-desk { display: grid; grid-template-columns: 21rem minmax(0, 52rem) }
.review-desk > * { align-content: start; padding: 2rem }
.review-desk > section { padding-inline: 1.25rem; border-inline-end: 1px solid var(--border) }
.review-desk h2 a { color: inherit; font-size: 1.3rem; text-decoration: none; overflow-wrap: anywhere }
.review-desk textarea { min-height: 4.5rem }
.queue { margin-inline: -0.5rem; padding: 0; list-style: none }
.queue a { display: grid; justify-items: start; gap: 0.2rem; padding: 0.65rem 0.5rem; border-radius: var(--radius); color: inherit; text-decoration: none; overflow-wrap: anywhere }
.queue a:hover { background: var(--muted) }
.queue a[aria-current] { background: var(--selected) }
.stakes { display: grid; grid-template-columns: repeat(auto-fit, minmax(14rem, 1fr)); gap: 0.5rem 1.5rem }

@media (max-width: 68rem) {
  .review-desk { display: block }
  .review-desk > :is(section, article) { padding: 1.25rem 1rem; border: 0 }
  .review-desk.reading > section { display: none }
}

/* Checking */
#chosen { border-color: var(--ring); scroll-margin-top: 6rem }
.message > form.card { max-width: none }
.message textarea[name=comment] { min-height: 4.5rem }
h1 > a { color: inherit; text-decoration: none }

/* Grids */
.tiles { display: grid; grid-template-columns: repeat(auto-fill, minmax(min(18rem, 100%), 1fr)); gap: 1rem; padding: 0; list-style: none }
.tile { display: grid; grid-template-rows: auto 1fr auto; margin: 0 }
.tile.earned { border-color: var(--success-mark); background: var(--success-soft) }
.tile.earned .badge { background: var(--success); color: var(--background) }
.tile dl { display: flex; justify-content: space-between; gap: 0.5rem }
.tile dl > div { display: block }
.tile dt { color: var(--muted-foreground); font-size: 0.75rem }
.tile dd { margin: 0; font-size: 1.1rem; font-weight: 600 }
.feedback { display: grid; gap: 1rem; padding: 0; list-style: none }
.feedback > li { display: flex; flex-wrap: wrap; align-items: start; gap: 0.25rem 1.5rem }
.feedback .two-lines { flex: 1 1 14rem; overflow-wrap: anywhere }
.feedback .verdict { flex: 3 1 22rem }
