@import "stet/look";

@palette { color: #24527a; gray: warm }

:root {
  --radius: 6px;
  --font-book: "Iowan Old Style", Charter, Cambria, "Liberation Serif", Georgia, serif;
  --font-heading: var(--font-book);
  --desk: light-dark(#f1ede4, #171513);
  --paper: light-dark(#fffefb, #23201d);
  --red: light-dark(#b3261e, #ff9188);
  --amber: light-dark(#945a00, #f0b755);
  --green: light-dark(#226c43, #78cf9c);
}

html, body { background: var(--desk) }

/* Each verdict has one color, wherever it's shown. */
.is-correct, .checked { --tone: var(--green) }
.is-mistake, .has_mistakes { --tone: var(--red) }
.is-consequence { --tone: var(--amber) }
.is-pending, .unfinished { --tone: var(--muted-foreground) }

.mark {
  display: inline-grid;
  place-items: center;
  flex: none;
  width: 1.5rem;
  height: 1.5rem;
  border: 1.5px solid var(--tone);
  border-radius: 50%;
  background: var(--paper);
  color: var(--tone);
}
.mark svg { width: 0.875rem; height: 0.875rem; stroke-width: 3 }
.mark.is-mistake { background: var(--tone); color: var(--paper) }

/* The frame */
.app { max-width: 76rem; margin: 0 auto; padding: 0 1.5rem 4rem }
.masthead { display: flex; flex-wrap: wrap; align-items: center; gap: 0.5rem 2rem; padding: 1rem 0 1.25rem }
.masthead h1 { display: flex; align-items: center; gap: 0.5rem; margin: 0; font-size: 1.4rem; color: var(--primary-text) }

.paper {
  padding: 1.75rem 2rem;
  border: 1px solid var(--border);
  border-radius: var(--radius);
  background: var(--paper);
  box-shadow: 0 1px 2px #0000000d, 0 8px 24px -12px #00000026;
}

/* The form */
.welcome { margin: -0.25rem 0 0.75rem; color: var(--muted-foreground) }
.workspace { display: grid; grid-template-columns: minmax(0, 1fr) 20rem; gap: 1.5rem; align-items: start }
.workspace aside { position: sticky; top: 1rem; display: grid; gap: 1rem; max-height: calc(100dvh - 2rem); overflow-y: auto }
.workspace .paper section { margin-top: 1.5rem; outline: none }

.paper section > h2 {
  margin: 0 0 0.5rem;
  padding-bottom: 0.35rem;
  border-bottom: 1px solid var(--border);
  font: 600 0.75rem var(--font-sans);
  letter-spacing: 0.1em;
  text-transform: uppercase;
  color: var(--primary-text);
}

.prose { min-height: 0; border-color: transparent; background: none; box-shadow: none; font: 1.06rem/1.4 var(--font-book); resize: none }
.prose:hover, .prose:focus { border-color: var(--input) }
.prose:placeholder-shown:not(:focus) { border: 1px dashed var(--border) }
.math-field { font-family: var(--font-mono) }

.toolbar { display: flex; flex-wrap: wrap; justify-content: end; margin: -1rem -0.5rem 0.25rem }

.problem-heading { display: grid; grid-template-columns: 6rem minmax(0, 1fr); gap: 0.25rem; margin-inline: -0.7rem }
.problem-heading > input { height: auto; padding-inline: 0.75rem; font-size: 1.6rem; font-weight: 700 }
.problem-heading > input:first-child { color: var(--primary-text) }
.problem-heading label { grid-column: 1 / -1; grid-template-columns: subgrid; gap: inherit; align-items: center; padding-inline-start: 0.8rem; color: var(--muted-foreground) }
.problem-heading label input { grid-column: 2; max-width: 20rem; padding-inline: 0.75rem }
.problem-heading textarea { grid-column: 1 / -1; font-size: 1.12rem }

.line { display: grid; grid-template-columns: auto minmax(0, 1fr) auto; gap: 0.75rem; align-items: start; padding: 0.25rem 0 }
.line > .mark { margin-top: 0.35rem }
.line-body { display: flex; flex-wrap: wrap; align-items: center; gap: 0.35rem 1rem }
.line-body > * { flex: 1 1 100%; min-width: 0 }
.line-body > .preview { flex: 1 1 auto; padding: 0.15rem 0.7rem }
.is-correct .preview ~ .remark { flex: 0 1 auto }
.steps .line, .answers .line { padding: 0.6rem 0 }
.line > button { margin-top: 0.15rem }

/* A step's handle sits under its mark, so that steps line up with the other rows. */
.steps li { position: relative; padding: 0; border: 0; background: var(--paper) }
.steps li > button { position: absolute; top: 2.9rem; left: -0.15rem; z-index: 1; margin: 0 }

.additions { margin: 0.5rem 0 0 2.25rem }

.fields { display: grid; gap: 0.35rem 0.5rem; align-items: center }
.fields > :is(input, select) { width: 100%; min-width: 0 }
:is(.givens, .book) .fields { grid-template-columns: 6rem auto 15rem minmax(0, 1fr) auto }
.steps .fields { grid-template-columns: 6rem auto minmax(0, 1fr) auto 11.5rem }
.answers .fields { grid-template-columns: minmax(0, 11rem) auto minmax(0, 14rem); justify-content: start }
.equals { font-family: var(--font-book); color: var(--muted-foreground) }

.earlier { display: grid; grid-template-columns: 7rem minmax(0, 15rem); gap: 0.5rem; align-items: center; margin-bottom: 0.25rem }
.earlier > small { text-align: end; color: var(--muted-foreground) }
.earlier .multi-select { border: 1px dashed var(--border); background: none; box-shadow: none }

.own-value { margin-inline-start: 7.5rem; font-size: 0.875rem; font-weight: 400; color: var(--muted-foreground) }
.line-body > .own-value { flex: 0 1 auto }

.step-heading { display: grid; grid-template-columns: auto minmax(0, 1fr); gap: 0.25rem; align-items: baseline }
.step-heading h3 { margin: 0; font-size: 1.06rem }

.remark { display: flex; flex-wrap: wrap; align-items: center; gap: 0.5rem; font-size: 0.875rem; overflow-wrap: anywhere }
.remark p { flex: 1 1 14rem; margin: 0 }
.remark button { height: auto; border: 1px solid var(--tone); background: var(--paper); white-space: normal }
.remark strong { color: var(--tone) }
:is(.is-correct, .is-pending) .remark { color: var(--muted-foreground) }

:is(.is-mistake, .is-consequence) .remark {
  padding: 0.5rem 0.75rem;
  border-radius: var(--radius);
  background: color-mix(in srgb, var(--tone) 9%, var(--paper));
}

.query { margin: 0; padding: 0.5rem 0.75rem; border-radius: var(--radius); background: color-mix(in srgb, var(--primary-text) 10%, var(--paper)); font-size: 0.875rem }
.query strong { color: var(--primary-text) }

.outcome { padding: 1rem 1.25rem; border: 1px solid color-mix(in srgb, var(--tone) 35%, transparent); border-radius: var(--radius); background: color-mix(in srgb, var(--tone) 7%, var(--paper)) }
.outcome h2 { margin: 0 0 0.25rem; font-size: 1.5rem; color: var(--tone) }
.outcome p { margin: 0 }

/* The list of problems */
.problems { outline: none }
.problems .stats { grid-template-columns: repeat(3, auto) }
.problems .stats dd { color: var(--tone) }
.pill { white-space: nowrap; padding: 0.2rem 0.6rem; border-radius: 1rem; background: color-mix(in srgb, var(--tone) 11%, transparent); color: var(--tone); font-weight: 600 }

/* The book's values */
.book { max-width: 56rem; margin: 0 auto; outline: none }
.book h2, .book p { margin: 0 }
.book-row { display: grid; gap: 0.5rem; padding-top: 1rem; border-top: 1px solid var(--border) }
.held ul { max-height: 16rem; margin: 0.25rem 0 0; padding: 0 0.75rem; overflow-y: auto; list-style: none }
.held li { display: grid; grid-template-columns: minmax(0, 1fr) fit-content(50%); align-items: baseline; justify-items: start; gap: 0 1rem; margin: 0; padding: 0.25rem 0; overflow-wrap: anywhere }
.held li > button { height: auto; text-align: start; white-space: normal }
.held li > span { font-family: var(--font-book) }
.held li > small { grid-column: 1 / -1 }

@media (max-width: 62rem) {
  .workspace { grid-template-columns: minmax(0, 1fr); gap: 1rem }
  .workspace aside { display: contents }
  .outcome { order: -1 }
}

@media screen and (max-width: 44rem) {
  .app { padding-inline: 0.5rem }
  .masthead { column-gap: 0.5rem }
  .paper { padding: 1rem 0.75rem }
  .toolbar { margin-top: -0.5rem }
  .line { gap: 0.4rem }
  :is(.givens, .steps, .book) .fields { grid-template-columns: 4.75rem auto minmax(0, 1fr) }
  :is(.givens, .book) .fields .prose { grid-area: 2 / 1 / 3 / -1; width: calc(100% - 2.25rem) }
  :is(.givens, .book) .fields > button { grid-area: 2 / 3; justify-self: end }
  .earlier { grid-template-columns: 5.75rem minmax(0, 1fr) }
  .own-value { margin-inline-start: 6.25rem }
  .steps .equals { grid-column: 2 }
  .masthead [role=tablist] { order: 1; width: 100%; column-gap: 0.875rem }
  .problem-heading { grid-template-columns: 5rem minmax(0, 1fr) }
  .problem-heading > input { font-size: 1.3rem }
}

@media print {
  :root { color-scheme: light; print-color-adjust: exact }
  html, body { background: none }
  .app { padding: 0 }
  .masthead { display: none }
}
