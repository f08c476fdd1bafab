.newcomers, .held { overflow-wrap: anywhere }
.held span { font-weight: 400 }

/* The buttons stay in view while the rest scrolls. They cover the dialog's padding of 1.5rem. */
form > footer { position: sticky; bottom: -1.5rem; align-items: center; margin: 0 -1.5rem -1.5rem; padding: 1rem 1.5rem; background: var(--cream) }
footer > strong { margin-inline-end: auto }
input { scroll-margin-bottom: 7rem }
