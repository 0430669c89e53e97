dl { display: block }
dt { margin-top: 1rem; font-weight: 600; color: var(--primary-text) }
dd, p { margin: 0.2rem 0 0 }
code { display: inline-block; margin: 0.35rem 0.35rem 0 0 }
