/* The verdict is under the drawing, so that its changing height never moves what's being dragged. */
.banner { --tone: var(--escapes); display: flex; gap: 12px; min-height: 6.2rem; padding: 12px 18px; background: color-mix(in oklab, var(--tone) 8%, var(--paper)); transition: background-color 0.2s }
.accepted .banner { --tone: var(--fits) }
.banner > svg { flex: none; width: 26px; height: 26px; color: var(--tone) }
.banner h2 { margin: 0 0 2px; font-size: 1.3rem; line-height: 26px; color: var(--tone) }
.banner p { margin: 0 }
.banner .load-limit { font-weight: 600 }
.banner .meaning { color: var(--pencil) }

.figures { display: grid; grid-template-columns: repeat(6, auto); gap: 10px; margin: 0; padding: 12px 18px }
.figures dt { font-size: 0.78rem; font-weight: 400; color: var(--pencil) }
.figures dd { margin: 0; font-size: 1.1rem; font-weight: 600; font-variant-numeric: tabular-nums; white-space: nowrap }
.parts, .parts dl, .parts dl > div { display: flex; flex-wrap: wrap; align-items: baseline; gap: 0 14px; margin: 0 }
.parts { padding: 0 18px 12px; font-size: 0.86rem; color: var(--pencil) }
.parts dl > div { gap: 5px; --swatch: var(--stone) }
.parts dl > :nth-child(2) { --swatch: var(--earth) }
.parts dl > :nth-child(3) { --swatch: var(--iron) }
.parts dl > ::before { content: ""; width: 10px; height: 10px; background: var(--swatch); border: 1px solid var(--pencil) }
.parts dt { font-weight: 400 }
.parts dd { margin: 0; font-weight: 600; font-variant-numeric: tabular-nums; color: var(--ink) }
.over { color: var(--escapes) }

.presets { display: grid; grid-template-columns: repeat(4, minmax(0, 1fr)); gap: 2px; margin: 0 -8px }
.presets button { display: grid; justify-items: center; gap: 2px; height: auto; padding: 5px 0; border-radius: 6px; font-size: 0.69rem; color: var(--pencil) }
.presets button:hover { background: var(--desk) }
.presets button[aria-pressed="true"] { background: var(--desk); color: var(--ink) }
.thumbnail { width: 50px; height: 29px; fill: currentColor }

.slider { display: grid; grid-template-columns: 1fr auto; gap: 2px 8px; font-weight: 400 }
.slider b { grid-area: 1 / 2; font-weight: 600; font-variant-numeric: tabular-nums }
.slider span { grid-area: 1 / 1 }
.slider input { grid-column: 1 / -1; width: 100% }
.load { display: grid; grid-template-columns: 1fr auto; gap: 4px 8px; align-items: center }
.mounting { display: flex; flex-wrap: wrap; grid-column: 1 / -1; gap: 4px 10px; align-items: center; justify-content: space-between }
.mounting select { flex: none; width: auto }
.mounting .hint { flex-basis: 100% }
.other { display: grid; grid-template-columns: auto 1fr auto auto; gap: 6px; align-items: center; font-size: 0.86rem; color: var(--pencil) }

.goals { display: grid; grid-template-columns: 1fr 1fr; gap: 6px }
.goals .primary { grid-column: 1 / -1 }

.joints td { height: 2.1rem; padding-block: 0; white-space: nowrap }
.joints td.wrap { white-space: normal }
.joints tr.inspected { --row-background: var(--desk) }

.legend { display: flex; flex-wrap: wrap; gap: 0 12px; margin: 0; padding: 5px 12px; list-style: none; font-size: 0.8rem; color: var(--pencil) }
.legend li { display: flex; align-items: center; gap: 4px; margin: 0 }
.legend svg { width: 17px; height: 17px }

dialog.help { width: min(44rem, 100vw - 24px); max-width: none }
.help p { margin: 0 0 8px; color: inherit }
.help h2 { font-size: 1.4rem }
.help h3 { margin: 14px 0 4px; font-size: 1.1rem }
.help header { display: flex; align-items: center; justify-content: space-between }
