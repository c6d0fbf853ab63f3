.elevation { display: block; width: 100%; user-select: none }
svg text { fill: var(--pencil); font-size: 13px }
svg polyline { fill: none; stroke-linecap: round; stroke-linejoin: round }

/* The sheet */
.grid-line { fill: none; stroke: var(--rule); opacity: 0.7 }
.ground { fill: var(--rule) }
.scale-bar path { fill: none; stroke: var(--pencil); stroke-width: 1.3 }

/* The masonry */
.tuff { --stone: light-dark(#e6dfc0, #69654f) }
.brick { --stone: light-dark(#e6b59b, #7a5140) }
.sandstone { --stone: light-dark(#e8d0a2, #6f5e3f) }
.granite { --stone: light-dark(#cfced0, #58585d) }
.stone { fill: var(--stone); stroke: light-dark(#75634a, #171614); stroke-width: 1.2; stroke-linejoin: round }
.stone.tint-1 { fill: color-mix(in oklab, var(--stone), light-dark(white, #a89a80) 16%) }
.stone.tint-2 { fill: color-mix(in oklab, var(--stone), #4b3517 8%) }
.abutment { fill: url(#courses); stroke: light-dark(#a89c85, #57524a); stroke-linejoin: round }
.course { fill: light-dark(#e3dccd, #3b3832) }
.course-line { fill: none; stroke: light-dark(#c6bca7, #282622) }

/* The fill */
.share { fill: var(--earth); fill-opacity: 0.55; stroke: var(--earth-edge); stroke-width: 0.6; stroke-linejoin: round }
.share.tint-1 { fill-opacity: 0.75 }
.surface { stroke: var(--earth-edge); stroke-width: 3 }

/* The line and its marks */
.thrust { stroke: var(--line); stroke-width: 3 }
.thrust.dashed { stroke-dasharray: 6 5; stroke-linecap: butt }
.stroke { stroke: var(--ink); stroke-width: 1.6 }
.thrust-halo { stroke: var(--paper); stroke-width: 6; opacity: 0.55 }
.crossing { fill: var(--line) }
.crossing.escape { fill: var(--escapes); r: 4.6px }
.overshoot { stroke: var(--escapes); stroke-width: 2.5 }
.pulled { stroke: var(--escapes); stroke-width: 4; stroke-dasharray: 3 7 }
.slip polyline { stroke: var(--slides); stroke-width: 2.4 }
.crack { fill: var(--paper); stroke: var(--ink); stroke-width: 1.2; stroke-linejoin: round }
.hinge { fill: var(--paper); stroke: var(--ink); stroke-width: 2.4 }
.hinge.overrun { stroke: var(--escapes) }
.touch { fill: var(--touches); stroke: var(--ink); stroke-width: 1.4; stroke-linejoin: round; scale: var(--knob-size, 1) }

/* The force polygon */
.forces { display: block; width: 100%; max-width: 360px; margin: 0 auto }
.fan { fill: var(--line); opacity: 0.07 }
.ray { stroke: var(--line); stroke-width: 1.1 }
.ray.sliding { stroke: var(--slides) }
.ray.escaping { stroke: var(--escapes) }
.pole { fill: var(--line) }
.forces .fill { fill: var(--earth); stroke: var(--earth-edge) }
/* A load, whether hung or on top, here and in the main drawing */
.iron { fill: var(--iron) }
.guide { fill: none; stroke: var(--pencil); stroke-dasharray: 2 4 }

/* The things that can be moved */
.elevation { touch-action: none }
.movable, .elevation .stone, .surface { cursor: grab; outline: none }
.elevation.dragging, .elevation.dragging * { cursor: grabbing }
.movable > * { scale: calc(var(--knob-size, 1) * var(--lift, 1)); transition: scale 0.12s }
.movable:is(:hover, .held, :focus-visible) { --lift: 1.2 } /* This is held_lift in src/drawing/grips.stet. */
.movable:focus-visible .knob { stroke: light-dark(#d97706, #fbbf24); stroke-width: 3 }
.stalk { stroke: var(--pencil); opacity: 0.6 }
.handle { fill: var(--paper); stroke: var(--pencil); stroke-width: 1.6 }
.movable:is(:hover, .held) .handle { fill: var(--pencil) }
.level { stroke: var(--earth-edge); stroke-dasharray: 2 5 }
.level-knob { fill: var(--earth); stroke: var(--earth-edge); stroke-width: 1.6; stroke-linejoin: round }
.chain { stroke: var(--iron); stroke-width: 2.2; stroke-dasharray: 4 4 }
.post { stroke: var(--iron); stroke-width: 3.5 }
.spread polygon { fill: var(--iron); fill-opacity: 0.2; stroke: var(--iron); stroke-width: 0.5; stroke-linejoin: round }
.spread polyline { stroke: var(--iron); stroke-width: 3; stroke-linecap: butt }
.pin circle { fill: var(--line); stroke: var(--paper); stroke-width: 2 }
.pin.outside circle { fill: var(--escapes) }
.movable text { fill: var(--paper); font-weight: 700; text-anchor: middle }
.movable .unit { font-size: 9px; font-weight: 400 }
svg .prompt { fill: var(--ink); font-size: 15px }
svg .prompt.blocked { fill: var(--escapes); font-weight: 600 }

/* The joint that's being looked at */
.joint-numbers text { font-size: inherit; text-anchor: middle; dominant-baseline: central }
.joint-numbers text, .readout { stroke: var(--paper); stroke-width: 4; stroke-linejoin: round; paint-order: stroke }
svg .readout { fill: var(--ink); font-size: 16px }
.inspected-bed { stroke: var(--ink); stroke-width: 3 }
.force-arrow { stroke: var(--ink); stroke-width: 2 }
.inspected-bed, .force-arrow { pointer-events: none }
.ray.inspected { stroke: var(--ink); stroke-width: 3 }
