@media (max-width: 1240px) {
  .figures { grid-template-columns: repeat(3, 1fr) }
}

/* On a tablet, the choices go in a row under the drawing. */
@media (max-width: 1120px) {
  .bench { grid-template: "board answers" "choices choices" "joints joints" / minmax(0, 1fr) 264px }
  .choices { grid-template-columns: repeat(auto-fit, minmax(230px, 1fr)) }
  .masthead .wide-only { display: none }
}

/* On a phone, everything is in one column, and the marks are drawn larger. */
@media (max-width: 760px) {
  .page { padding: 0 0 24px }
  .masthead { flex-wrap: wrap; padding: 10px 14px 4px }
  .bench { display: flex; flex-direction: column; align-items: stretch; gap: 0 }
  .side, .joints { margin: 12px 12px 0 }
  .board { display: contents }
  .elevation, .legend, .figures, .parts { background: var(--paper) }
  .elevation { --knob-size: 1.7 }
  .legend { gap: 0 8px }
  .joints .pin-first { margin-inline: 0; padding-inline: 0 }
  .joints :is(th, td) { padding-inline: 5px }
  .joints th, .joints th * { white-space: normal }
  .joints th button { gap: 2px; height: auto; margin: 0; padding: 0; text-align: inherit }
  .banner { min-height: 10rem }
  .elevation .thrust { stroke-width: 5 }
  .elevation .dashed { stroke-dasharray: 9 7 }
  .elevation .stroke { stroke-width: 2.6 }
  .elevation .crossing.escape { r: 8px }
  .elevation .hinge { r: 10px; stroke-width: 4 }
  .elevation .slip polyline { stroke-width: 4 }
  svg .prompt, svg .readout, .elevation .scale-bar text { font-size: 25px }
}

/* If there's room, the drawing stays in sight while the controls scroll under it. */
@media (max-width: 760px) and (max-aspect-ratio: 3 / 4) {
  html { scroll-padding-top: 70vw }
  html:has(.elevation.tall) { scroll-padding-top: 96vw }
  .elevation { position: sticky; top: 0; z-index: 5 }
}

/* A finger edits the drawing and the sliders. Held sideways, where the drawing could fill the
   screen, the page has a bare margin to swipe down each side, and the usual sheet fits its height. */
@media (max-width: 760px) and (min-aspect-ratio: 9 / 10) {
  .page { --between-margins: min(100vw - 2 * 56px, 140svh); max-width: max(340px, var(--between-margins)) }
  .elevation { max-width: var(--between-margins); margin-inline: auto }
}
