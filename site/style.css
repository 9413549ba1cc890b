@import "stet/look";

/* The build works out the page's colors from this one. */
@palette { color: #2f6446; gray: warm }

.sign-in { width: 100%; max-width: 24rem; margin-inline: auto }
.signed-out { visibility: hidden }
.sign-in-again { width: 26rem; border: 0; background: none; box-shadow: none }
.sign-in-again[open] { display: grid; gap: 1rem }
.sign-in-again > .row { order: -1 }
.sign-in-again::backdrop { background: var(--background) }
fieldset[name=code] { display: contents }

.account-link { color: inherit; text-decoration: none }
.card.stack > * { margin-block: 0 }
.short-form { max-width: 28rem }

/* The shed's colors: a dark tally board, blue pencil for what's worked out, and red raddle for
   what's wrong. */
:root {
  --font-heading: Rockwell, "Roboto Slab", Charter, Georgia, serif;
  --font-size: 1rem;
  --board: light-dark(#26382f, #1f2c26);
  --board-line: #4b5f55;
  --chalk: #f5f1e6;
  --pencil: light-dark(#1d4fa8, #9cc0ff);
  --pencil-wash: light-dark(#e9f0fd, #1a2740);
  --raddle: light-dark(#b3261e, #ffa79f);
  --raddle-wash: light-dark(#fdeae7, #3f1d1a);
}

.worked-out { color: var(--pencil); font-style: italic; font-weight: 600 }

.key {
  display: flex;
  flex-wrap: wrap;
  gap: 0.25rem 1.25rem;
  color: var(--muted-foreground);
  font-size: 0.8125rem;
}
