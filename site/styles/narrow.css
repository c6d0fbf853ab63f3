@media (max-width: 1240px) {
  .figures { grid-template-columns: repeat(3, 1fr) }
}

/* On a tablet, the choices go in a row under the drawing. */
@media (max-width: 1120px) {
  .bench { grid-template: "board answers" "choices choices" "joints joints" / minmax(0, 1fr) 264px }
  .choices { grid-template-columns: repeat(auto-fit, minmax(230px, 1fr)) }
  .masthead .wide-only { display: none }
}

/* On a phone, everything is in one column, and the marks are drawn larger. src/screen.stet has this
   width too. */
@media (max-width: 760px) {
  .page { padding: 0 0 24px }
  .masthead { flex-wrap: wrap; padding: 10px 14px 4px }
  .bench { display: flex; flex-direction: column; align-items: stretch; gap: 0 }
  .side, .joints { margin: 12px 12px 0 }
  .board { display: contents }
  .elevation, .legend, .figures, .parts { background: var(--paper) }
  .elevation { --knob-size: 1.7 } /* This is phone_knob_size in src/drawing/grips.stet. */
  .legend { gap: 0 8px }
  .joints .pin-first { margin-inline: 0; padding-inline: 0 }
  .joints :is(th, td) { padding-inline: 5px }
  .joints th, .joints th * { white-space: normal }
  .joints th button { gap: 2px; height: auto; margin: 0; padding: 0; text-align: inherit }
  .banner { min-height: 10rem }
  .elevation .thrust { stroke-width: 5 }
  .elevation .dashed { stroke-dasharray: 9 7 }
  .elevation .stroke { stroke-width: 2.6 }
  .elevation .crossing.escape { r: 8px }
  .elevation .hinge { r: 10px; stroke-width: 4 }
  .elevation .slip polyline { stroke-width: 4 }
  svg .prompt, svg .readout, .elevation .scale-bar text { font-size: 25px }
}

/* The sizes below follow from the sheet, which is 920 units wide (src/drawing/sheet.stet). It's
   usually 620 high, or 67.4% of that, and at most 860, or 93.5% (src/drawing/headroom.stet). */

/* If the usual sheet takes no more than about half the screen, the drawing stays in sight while the
   controls scroll under it. What's scrolled to has to stop below it, so the padding is the sheet's
   height and a gap of about 2.5vw. */
@media (max-width: 760px) and (max-aspect-ratio: 3 / 4) {
  html { scroll-padding-top: 70vw } /* 67.4 and the gap */
  html:has(.elevation.tall) { scroll-padding-top: 96vw } /* 93.5 and the gap */
  .elevation { position: sticky; top: 0; z-index: 5 }
}

/* A finger edits the drawing and the sliders. So on a screen that the tallest sheet could nearly
   fill, the page has a bare margin to swipe down each side. */
@media (max-width: 760px) and (min-aspect-ratio: 9 / 10) {
  .page {
    --thumb-margin: 56px;
    --width-that-fits-height: 140svh; /* The usual sheet is then 67.4% of that high, or 94svh. */
    --least-panel-width: 340px;
    --between-margins: min(100vw - 2 * var(--thumb-margin), var(--width-that-fits-height));
    max-width: max(var(--least-panel-width), var(--between-margins));
  }
  .elevation { max-width: var(--between-margins); margin-inline: auto }
}
