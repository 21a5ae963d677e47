@import "stet/look";

@palette { color: #3451b2; gray: cool }

:root { --radius: 10px }

/* The frame */
.account { flex-wrap: nowrap; justify-content: space-between }
.account > a { display: flex; align-items: center; gap: 0.5rem; min-width: 0; color: inherit; text-decoration: none }
.account .wide-only { overflow: hidden; text-overflow: ellipsis; white-space: nowrap }

/* Signing in */
.doorway { max-width: 28rem; padding-top: 10vh }
.doorway .brand { display: flex; align-items: center; gap: 0.5rem; font-size: 1.25rem; font-weight: 650; text-decoration: none }
.sign-in { width: 100% }
.signed-out { visibility: hidden }
.sign-in-again { width: 26rem; border: 0; background: none; box-shadow: none }
.sign-in-again[open] { display: grid; gap: 1rem }
.sign-in-again > .row { order: -1 }
.sign-in-again::backdrop { background: var(--background) }
fieldset[name=code] { display: contents }

/* Topics */
.topic-form { display: flex; flex: 1; flex-wrap: wrap; align-items: end; gap: 0.75rem }
.topic-form > div { flex: 1 1 10rem }
.topic-form > div + div { flex: 2 1 16rem }
