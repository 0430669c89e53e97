.editors-copy { max-width: 56rem; margin: 0 auto }
.copy-options > input { width: 14rem }
.copy-options > button { border: 1px solid var(--border); background: var(--paper) }

.proof { margin-top: 1rem; padding: clamp(1rem, 5vw, 3rem); font: 1.06rem/1.45 var(--font-book); overflow-wrap: anywhere }
header { display: flex; flex-wrap: wrap; align-items: start; justify-content: space-between; gap: 1rem }
h2 { font: 700 1.75rem var(--font-book) }
h2 span { color: var(--primary-text) }
p { margin: 0 }
.statement { margin-top: 1rem; font-size: 1.12rem; white-space: pre-line }
section { margin-top: 1.5rem }
h3 { break-after: avoid }

.stamp {
  padding: 0.35rem 0.9rem;
  border: 4px double;
  border-radius: 6px;
  color: var(--tone);
  font: 700 0.9rem var(--font-sans);
  letter-spacing: 0.12em;
  text-transform: uppercase;
  rotate: -3deg;
}

.checked-line { display: grid; grid-template-columns: minmax(0, 3fr) auto minmax(0, 2fr); gap: 0.25rem 0.75rem; align-items: center; padding: 0.45rem 0; break-inside: avoid }
.part-given .checked-line { padding: 0.15rem 0 }
.meaning { margin-left: 0.75rem; color: var(--muted-foreground) }
.display { padding: 0.4rem 0 0 1.5rem }
.margin { display: grid; gap: 0.25rem; font-family: var(--font-sans) }

footer { margin-top: 1.5rem; padding-top: 0.75rem; border-top: 3px double var(--border) }
footer strong { color: var(--tone) }

@media screen and (max-width: 44rem) {
  .checked-line { grid-template-columns: minmax(0, 1fr) auto }
  .margin { grid-column: 1 / -1 }
}

@media print {
  .copy-options { display: none }
  .proof { margin: 0; padding: 0.5rem; border: 0; background: none; box-shadow: none }
  .proof + .proof { break-before: page }
}
