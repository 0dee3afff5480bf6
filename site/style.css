@import "stet/look";

/* The build works out the page's colors from this one. `stet doc PAGE-PARTS.look` has the other settings, and the classes. */
@palette { color: #8c2f4b; gray: warm }

:root {
  --font-serif: "Iowan Old Style", Charter, "Palatino Linotype", Georgia, "Liberation Serif", serif;
  --font-heading: var(--font-serif);
  --font-size: 15px;
  --paper: light-dark(#fffdf7, #24201d);
}

h1 { font-size: 2.1rem }
h2 { font: 700 1.4rem/1.25 var(--font-serif) }
:is(.brief, .task-card, .code-card, .contender, .callout, .rival, .own-piece, .own-draft) > * { margin-block: 0 }
.brand, .wordmark { font: 700 1.2rem var(--font-serif); color: var(--primary-text) }
.short-form { max-width: 30rem }
.tiles { display: grid; grid-template-columns: repeat(auto-fill, minmax(min(100%, 24rem), 1fr)); gap: 1.25rem; align-items: start }

/* Signing in */
.porch > .wordmark { display: flex; justify-content: center; align-items: center; gap: 0.6rem; margin-top: 6vh; font-size: 2.2rem; text-decoration: none }
.tagline { max-width: 26rem; margin-inline: auto; text-align: center; font: italic 1.2rem/1.5 var(--font-serif); color: var(--muted-foreground) }
.wordmark svg { width: 2rem; height: 2rem }
.refusal { width: min(100%, 40rem); margin: 10vh auto }
.porch h1, .refusal h1 { font-size: 1.5rem }
.sign-in button { width: 100% }
.sign-in { width: 100%; max-width: 24rem; margin-inline: auto }
.signed-out { visibility: hidden }
.sign-in-again { width: 26rem; border: 0; background: none; box-shadow: none }
.sign-in-again[open] { display: grid; gap: 1rem }
.sign-in-again > .row { order: -1 }
.sign-in-again::backdrop { background: var(--background) }
fieldset[name=code] { display: contents }

/* Classes */
.class-card h2 a { color: inherit; text-decoration: none }
.class-card h2 a:hover { color: var(--primary-text); text-decoration: underline }
.class-card li a { font: 600 1.15rem var(--font-serif); text-decoration: none }
.class-card li a:hover { text-decoration: underline }
.class-card .status { max-width: 11.5rem; white-space: normal }
.card.join { background: none; border-style: dashed; box-shadow: none }
.join input { text-transform: uppercase; letter-spacing: 0.08em }
.join .row { align-items: start }
.code-card { display: grid; gap: 0.5rem; justify-items: center; text-align: center }
.class-code { font: 700 1.9rem ui-monospace, monospace; letter-spacing: 0.08em; color: var(--primary-text); user-select: all }

/* Tasks */
.with-aside { display: grid; grid-template-columns: minmax(0, 1fr) 20rem; gap: 2.5rem; align-items: start }
.halves { display: grid; grid-template-columns: repeat(2, minmax(0, 1fr)); gap: 1.25rem }
@media (max-width: 50rem) {
  .with-aside, .halves { grid-template-columns: minmax(0, 1fr) }
}
.task-card { position: relative; display: grid; gap: 0.4rem; overflow-wrap: anywhere }
.task-card:hover { border-color: var(--primary) }
.task-card h2 a { color: inherit; text-decoration: none }
.task-card h2 a::after { content: ""; position: absolute; inset: 0 }
.excerpt { display: -webkit-box; -webkit-box-orient: vertical; -webkit-line-clamp: 2; overflow: hidden }
.task-form { max-width: 44rem }
.task-form textarea { min-height: 7rem }
.back { display: inline-flex; align-items: center; gap: 0.35rem; color: var(--muted-foreground); text-decoration: none }
.back:hover { color: var(--primary-text) }
.brief { display: grid; gap: 0.35rem; max-width: 48rem; overflow-wrap: anywhere }
.brief p { font-size: 1.05rem; white-space: pre-wrap }
.stages { display: flex; flex-wrap: wrap; gap: 1rem; margin: 0 0.75rem 0 0; padding: 0; list-style: none; counter-reset: stage; color: var(--muted-foreground) }
.stages li { display: flex; align-items: center; gap: 0.4rem; margin: 0; counter-increment: stage }
.stages li::before { content: counter(stage); display: grid; place-items: center; width: 1.5rem; height: 1.5rem; border: 1px solid var(--border); border-radius: 50%; font-size: 0.8rem }
.stages [aria-current] { color: var(--foreground); font-weight: 600 }
.stages [aria-current]::before { border-color: var(--primary); background: var(--primary); color: var(--primary-foreground) }
@media (max-width: 30rem) {
  .stages li { flex-direction: column; gap: 0.1rem }
}

/* Pieces */
.paper { padding: clamp(1rem, 3vw, 1.75rem); border: 1px solid var(--border); border-radius: var(--radius); background: var(--paper); box-shadow: 0 1px 2px #0000000d, 0 8px 20px -14px #0003 }
.prose { font: 1.2rem/1.65 var(--font-serif); white-space: pre-wrap; overflow-wrap: anywhere }
.desk { max-width: 48rem }
.desk textarea { width: 100%; min-height: 17rem; max-height: none }
.desk textarea:focus-visible { border-color: var(--ring); outline: 1px solid var(--ring) }
.desk .row { --gap: 1.25rem }
.eyebrow { font: 600 0.78rem var(--font-sans); letter-spacing: 0.09em; text-transform: uppercase; color: var(--muted-foreground) }

/* Judging */
.bench-top { padding-top: 1.25rem; border-top: 1px solid var(--border) }
.bench-top h2 { font-size: 1.6rem; outline: none }
.bench-top progress { width: 8rem }
.verdict-form { max-width: none }
.contender { display: grid; grid-template-rows: auto 1fr auto; gap: 0.9rem }
.contender label { justify-content: center; padding: 0.7rem; border: 1px solid var(--border); border-radius: var(--radius); font-weight: 600; cursor: pointer }
.contender label:hover { border-color: var(--primary) }
.contender:has(:checked) { border-color: var(--primary); box-shadow: 0 0 0 2px var(--primary) }
.contender:has(:checked) label { border-color: transparent; background: color-mix(in srgb, var(--primary) 12%, transparent); color: var(--primary-text) }
#reason { width: 100%; min-height: 5rem; margin-top: 0.4rem }
.card.callout { display: grid; justify-items: center; gap: 0.75rem; padding: 3rem 1.5rem; text-align: center }
.callout > svg { width: 2.5rem; height: 2.5rem; color: var(--primary-text) }
.callout p { max-width: 30rem; color: var(--muted-foreground) }

/* Feedback */
.own-piece, .own-draft { align-self: start; border-top: 3px solid var(--primary) }
@media screen and (min-width: 50.01rem) {
  .own-piece { position: sticky; top: 4.5rem; max-height: calc(100dvh - 6rem); overflow-y: auto }
}
.rival .prose { font-size: 1.1rem }
.reason { display: block; white-space: pre-wrap; overflow-wrap: anywhere }
.remark { --tone: var(--warning); display: grid; gap: 0.25rem; padding: 0.75rem 1rem; border-radius: var(--radius); background: color-mix(in srgb, var(--tone) 9%, transparent) }
.remark.won { --tone: var(--success) }
.remark strong { display: flex; align-items: center; gap: 0.4rem; font-size: 0.88rem; color: var(--tone) }

/* The teacher's results */
small:is(.email, .letter) { display: block; color: var(--muted-foreground); font-weight: 400; white-space: normal; overflow-wrap: anywhere }
.place { font: 700 1.25rem var(--font-serif) }
td.wrap { grid-column: 1 / -1; flex-basis: 100%; padding-block: 0.6rem; overflow-wrap: anywhere }
.opening { font: 1.05rem/1.4 var(--font-serif); text-align: start; white-space: normal; overflow-wrap: anywhere }
.opening:hover { color: var(--primary-text); text-decoration: underline }
.bar { display: inline-flex; align-items: center; gap: 0.5rem }
.bar progress { width: 6rem }
.bar span { min-width: 3rem }
dialog.piece-sheet { width: min(38rem, 100vw); overflow-wrap: anywhere }
