@import "stet/look";

/* Indigo, with the copper of a pair of jeans' stitching. */
@palette { color: #2b4590 }

:root {
  --denim: #1d2f5f;
  --thread: #e3a04a;
  --passed: light-dark(#23875a, #43b583);
  --unfinished: light-dark(#7f98d4, #5c79c2);
  --rewashed: light-dark(#dd9020, #e8a845);
  --spoiled: light-dark(#c9372c, #ef6a5f);
}

/* Each kind of pair has one color, wherever it's drawn. */
.passed { --kind: var(--passed) }
.unfinished { --kind: var(--unfinished) }
.rewashed { --kind: var(--rewashed) }
.spoiled { --kind: var(--spoiled) }

.bar { display: flex; height: 1.125rem; background: var(--muted) }
.bar > span { background: var(--kind); transition: width .4s }
.legend { display: flex; flex-wrap: wrap; gap: .125rem 1rem; font-size: .8125rem; color: var(--muted-foreground) }
.key { display: inline-flex; align-items: center; gap: .375rem; white-space: nowrap }
.legend .key { white-space: normal }
.key::before { content: ""; flex: none; width: .625rem; height: .625rem; border-radius: 2px; background: var(--kind) }
.facts { display: flex; flex-wrap: wrap; gap: 0 .75rem; color: var(--muted-foreground) }

/* A name may be one word of 100 letters, and mustn't push the time after it out of sight. The look
   keeps a list's small print to one line. */
.facts, .list small { white-space: normal; overflow-wrap: anywhere }

.denim {
  color: white;
  background: repeating-linear-gradient(125deg, #ffffff0d 0 2px, transparent 2px 5px), var(--denim);
}

/* The look spaces text for reading from top to bottom. These parts set their own gaps. */
.compact :is(h2, h3, p, ul, header) { margin: 0 }

.alert { max-width: none }
.refusal h1 { font-size: 1.25rem }

.shell > header { border-bottom: 2px dashed var(--thread); --muted-foreground: #c5d0ea }
.shell > header nav a:is(:hover, [aria-current]) { background: #ffffff24 }
.shell > header nav [aria-current] svg { color: var(--thread) }
.short-count { margin-inline-start: .375rem; padding: .0625rem .375rem; border-radius: 1rem; background: #c9372c; color: white; font-size: .85em; font-weight: 600; white-space: nowrap }
.me { display: flex; align-items: center; gap: .5rem; color: inherit; text-decoration: none; line-height: 1.2 }
.my-name { max-width: 12rem; overflow: hidden; text-overflow: ellipsis; white-space: nowrap }
.me small { display: block; color: var(--muted-foreground) }
.short-form { max-width: 28rem }
.long-form { max-width: 42rem }
.wide-dialog { width: 38rem }
.fields { display: grid; grid-template-columns: repeat(auto-fit, minmax(9rem, 1fr)); gap: 1rem }
.hint { margin-block: -.5rem 0; font-size: .8125rem }

.doorway { display: grid; grid-template-columns: 1fr 1fr; min-height: 100dvh }
.doorway > aside { display: grid; align-content: center; gap: 1rem; padding: 4rem; font-size: 1.125rem; outline: 2px dashed var(--thread); outline-offset: -1rem }
.doorway > aside svg { width: 3.5rem; height: 3.5rem; color: var(--thread) }
.doorway-title { margin: 0; font-size: clamp(1.75rem, 4vw, 3rem); font-weight: 700; line-height: 1.1; letter-spacing: -.02em }
.doorway > main { place-self: center; width: min(26rem, 100%); padding: 1.5rem 1rem }

@media (width < 60rem) {
  .my-name { display: none }
}

@media (width < 48rem) {
  .shell > header nav { background: var(--denim) }
  .toasts { --toasts-inset: auto 1rem 4.5rem auto }
  .doorway { grid-template-columns: 1fr; align-content: start }
  .doorway > aside { padding: 2.5rem }
}

.sign-in { width: 100%; max-width: 24rem; margin-inline: auto }
.signed-out { visibility: hidden }
.sign-in-again { width: 26rem; border: 0; background: none; box-shadow: none }
.sign-in-again[open] { display: grid; gap: 1rem }
.sign-in-again > .row { order: -1 }
.sign-in-again::backdrop { background: var(--background) }
fieldset[name=code] { display: contents }
