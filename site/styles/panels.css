/* The verdict is under the drawing, so that its changing height never moves what's being dragged. */
.banner { --tone: var(--escapes); display: flex; gap: 12px; min-height: 6.2rem; padding: 12px 18px; background: color-mix(in oklab, var(--tone) 8%, var(--paper)); transition: background-color 0.2s }
.accepted .banner { --tone: var(--fits) }
.banner > svg { flex: none; width: 26px; height: 26px; color: var(--tone) }
.banner h2 { margin: 0 0 2px; font-size: 1.3rem; line-height: 26px; color: var(--tone) }
.banner p { margin: 0 }
.banner .meaning { color: var(--pencil) }

.figures { display: grid; grid-template-columns: repeat(6, auto); gap: 10px; margin: 0; padding: 12px 18px }
.figures dt { font-size: 0.78rem; font-weight: 400; color: var(--pencil) }
.figures dd { margin: 0; font-size: 1.1rem; font-weight: 600; font-variant-numeric: tabular-nums; white-space: nowrap }
.over { color: var(--escapes) }
