@media screen {
  .paper { aspect-ratio: 270 / 204; padding: 3.7%; background: white; box-shadow: 0 3px 10px #0008; content-visibility: auto }
  .paper > svg { display: block; width: 100% }
}

/* These lengths are those in rules/sheets.stet. A sheet is turned to lie on upright paper, because a
   browser that ignored a request for landscape would shrink the passes to fit. */
@media print {
  .paper { position: relative; width: 184mm; height: 250mm; margin-inline: auto; contain: strict; break-inside: avoid }
  .paper:not(:first-child) { break-before: page }

  .paper > svg {
    position: absolute;
    width: 250mm;
    max-width: none;
    height: 184mm;
    transform: translateX(184mm) rotate(90deg);
    transform-origin: 0 0;
  }
}
