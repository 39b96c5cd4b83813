@import "stet/look";

/* The green of an old specimen cabinet, on warm paper. */
@palette { color: #2f5d50; gray: warm }

:root {
  --font-heading: "Iowan Old Style", "Palatino Linotype", Palatino, Georgia, serif;
  --radius: 0.45rem;
}

.brand { font-family: var(--font-heading) }
.me { flex-wrap: nowrap }
.me > a { display: flex; align-items: center; gap: 0.6rem; min-width: 0; color: inherit; text-decoration: none; line-height: 1.2 }
.me small { display: block; color: var(--muted-foreground); text-transform: capitalize }
.lost { margin-block: 15dvh }
.lost h1 { font-size: 1.5rem }
.short-form { max-width: 26rem }

/* Signing in */
.porch { display: grid; grid-template-columns: 1fr 1fr; min-height: 100dvh }
.porch > aside { display: grid; align-content: center; gap: 1.25rem; padding: 4rem; background: #1f3f36; color: #f3eee2 }
.porch > aside svg { width: 3rem; height: 3rem; color: #d9b86a }
.porch > aside p { margin: 0; max-width: 30rem; font-size: 1.1rem }
.porch > aside .motto { font: 2.4rem/1.15 var(--font-heading) }
.porch > main { align-self: center }
.sign-in { width: 100%; max-width: 24rem; margin-inline: auto }
.signed-out { visibility: hidden }
.sign-in-again { width: 26rem; border: 0; background: none; box-shadow: none }
.sign-in-again[open] { display: grid; gap: 1rem }
.sign-in-again > .row { order: -1 }
.sign-in-again::backdrop { background: var(--background) }
fieldset[name=code] { display: contents }

@media (max-width: 48rem) {
  .porch { grid-template-columns: 1fr; align-content: start }
  .porch > aside { gap: 0.75rem; padding: 1.5rem }
  .porch > aside .motto { font-size: 1.5rem }
}

/* Specimens */
:root {
  --available: light-dark(#7fae9c, #4f8a76);
  --asked: light-dark(#d18b1f, #e6ab48);
  --promised: light-dark(#6c5b8f, #a493c9);
  --reserve: light-dark(#a39b8c, #7d766a);
}
.species i { font-family: var(--font-heading); color: var(--muted-foreground) }
.gauge { display: flex; height: 0.6rem; overflow: hidden; border-radius: 3px; background: var(--muted) }
.reserve { background: repeating-linear-gradient(135deg, var(--reserve) 0 2px, transparent 2px 4px) }
.available { background: var(--available) }
.asked { background: var(--asked) }
.asked.too-much { background: color-mix(in srgb, var(--destructive) 35%, transparent) }
.promised { background: var(--promised) }
.with-gauge { display: inline-flex; align-items: center; gap: 0.6rem }
.with-gauge > .gauge { width: 4.5rem; height: 0.5rem }
.key { display: inline-block; width: 0.7rem; height: 0.7rem; margin-inline-end: 0.4rem; border-radius: 2px }
.balance > .gauge { height: 1.1rem }
h1 > .badge { vertical-align: middle; font-family: var(--font-sans); letter-spacing: normal }

/* Forms */
input[role=combobox] { width: 100% }
dialog.roomy { width: 36rem }
.pair { display: grid; grid-template-columns: repeat(auto-fit, minmax(11rem, 1fr)); gap: 1rem; align-items: start }
dialog form > p { margin-block: 0 }
textarea.sheet { height: 12rem; font-family: ui-monospace, monospace; font-size: 0.85em; white-space: pre }
.prose { white-space: pre-line; overflow-wrap: anywhere }

/* Histories */
.timeline { display: grid; margin: 0; padding: 0; list-style: none }
.timeline > li { position: relative; margin: 0 0 0 0.3rem; padding: 0 0 1rem 1.1rem; border-inline-start: 1px solid var(--border) }
.timeline > li:last-child { border-color: transparent }
.timeline > li::before { content: ""; position: absolute; inset: 0.4rem auto auto -0.3rem; width: 0.55rem; height: 0.55rem; border-radius: 50%; background: var(--reserve) }
.timeline p { margin: 0 }
.timeline small { color: var(--muted-foreground) }

/* Ranked specimens */
.candidates { display: grid; gap: 0.6rem; margin: 0; padding: 0; list-style: none }
.candidates > li { display: grid; grid-template-columns: 1fr auto; gap: 0.45rem 1rem; margin: 0; padding: 0.8rem 1rem; border: 1px solid var(--border); border-radius: var(--radius); background: var(--card) }
.candidates > .best { border-color: var(--primary) }
.candidates .what { min-width: 0; overflow-wrap: anywhere }
.candidates .what p { --gap: 0.6rem; margin: 0 }
.candidates .what a { font-weight: 600; color: inherit; text-decoration: none }
.candidates small { color: var(--muted-foreground) }
.candidates .gauge, .candidates .outcome { grid-column: 1 / -1 }
.candidates .choice { display: flex; align-items: center; align-self: start; gap: 0.5rem }
.too-small > li { background: none; border-style: dashed }
.mark { font-size: 0.85em; font-weight: 600; color: var(--primary-text) }
.alert.advice { background: color-mix(in srgb, var(--available) 20%, transparent) }
.legend { display: flex; flex-wrap: wrap; gap: 0.25rem 1.25rem; font-size: 0.85em; color: var(--muted-foreground) }
.substitutes { padding: 0.8rem 1rem 0.2rem; border-radius: var(--radius); background: color-mix(in srgb, var(--available) 16%, transparent) }
.substitutes button { background: var(--card) }
.part-counts { display: flex; flex-wrap: wrap; gap: 0.35rem }
.part-counts a { text-decoration: none }

/* Asking */
.asking { display: grid; grid-template-columns: minmax(0, 5fr) minmax(0, 6fr); grid-template-rows: auto 1fr; gap: 2rem 2.5rem; max-width: none }
.asking > div { align-content: start }
.asking > .matches { grid-area: 1 / 2 / 3 }

@media (max-width: 60rem) {
  .asking { grid-template-columns: minmax(0, 1fr); grid-template-rows: none }
  .asking > .matches { grid-area: auto }
}

/* Requests */
.dossier { display: grid; grid-template-columns: minmax(0, 5fr) minmax(0, 3fr); gap: 2rem 2.5rem; align-items: start }
.dossier > div { gap: 2rem }
.wanted { font: 1.3rem/1.3 var(--font-heading) }
.timeline blockquote { margin: 0.3rem 0 0; padding: 0.5rem 0.75rem; border: 0; border-radius: var(--radius); background: var(--muted); color: inherit }

@media (max-width: 60rem) {
  .dossier { grid-template-columns: minmax(0, 1fr) }
}

/* The desk */
.waiting { margin-inline-start: auto }
.reference { white-space: nowrap }
.requests > li { position: relative }
.requests a { font-weight: 600; color: inherit; text-decoration: none; overflow-wrap: anywhere }
.requests a::after { content: ""; position: absolute; inset: 0 }
.requests > li:hover a { color: var(--primary-text); text-decoration: underline }
.place { margin: 0.2rem 0 0; overflow-wrap: anywhere }
.how { display: grid; grid-template-columns: repeat(auto-fit, minmax(13rem, 1fr)); gap: 1rem; padding: 0; list-style: none }
.how > li { display: grid; gap: 0.4rem; align-content: start; margin: 0; padding: 1.1rem; border-radius: var(--radius); background: var(--muted) }
.how svg { width: 1.4rem; height: 1.4rem; color: var(--primary-text) }
.how p { color: var(--muted-foreground) }

/* Studies */
.samples .reference { font-weight: 600 }
.held p { flex: 1; margin: 0; overflow-wrap: anywhere }
.outdated { display: flex; flex-wrap: wrap; align-items: center; justify-content: space-between; gap: 0.5rem }
.problem { margin: 0; font-size: 0.9em }
.study-form { max-width: 52rem }
.line h3, .line > p { margin: 0 }
.line-fields { display: grid; grid-template-columns: minmax(0, 3fr) repeat(3, minmax(0, 1fr)); gap: 1rem; align-items: start }
.line-fields input, .line-fields select { width: 100% }
.suggested { display: flex; flex-wrap: wrap; gap: 0.4rem 1.25rem; margin: 0; padding: 0; list-style: none }
.suggested > li { display: flex; flex-wrap: wrap; align-items: center; gap: 0.4rem; margin: 0; overflow-wrap: anywhere }
.suggested a { font-weight: 600; color: inherit; text-decoration: none }

@media (max-width: 48rem) {
  .line-fields { grid-template-columns: repeat(3, minmax(0, 1fr)); gap: 0.75rem }
  .line-fields > :first-child { grid-column: 1 / -1 }
}
