.tree { display: block; width: 100%; height: auto; margin-inline: auto; text-anchor: middle; user-select: none }
.line { fill: none; stroke: var(--faint); stroke-width: 1.25; stroke-linejoin: round }

.kin { --edge: var(--faint); --face: var(--paper); --ink: var(--foreground); --accent: var(--muted-foreground) }
.tone-gone { --edge: var(--rule); --face: var(--desk); --ink: var(--muted-foreground) }
.tone-held { --edge: var(--held); --face: var(--held-soft); --accent: var(--held) }
.tone-heir { --edge: var(--paid); --face: var(--paid-soft); --accent: var(--paid) }
.tone-asking { --edge: var(--paid); --accent: var(--paid) }
.tone-deceased { --edge: var(--foreground); --face: var(--foreground); --ink: var(--paper); --accent: var(--paper) }

.face { fill: var(--face); stroke: var(--edge); stroke-width: 1.25 }
.tone-held .face, .tone-asking .face { stroke-dasharray: 5 3 }
.name { fill: var(--ink); font-family: var(--font-heading); font-weight: 600 }
.relation { fill: var(--ink); opacity: 0.8 }
.figure { fill: var(--accent); font-family: var(--font-heading); font-weight: 600; font-variant-numeric: lining-nums }
.exact { fill: var(--accent) }
.caption { fill: var(--accent); font-size: 12.5px; font-variant-numeric: tabular-nums }
.tone-asking .figure { font-size: 44px }
.tone-heir .caption { fill: var(--foreground); font-weight: 600 }

.flow-paid { stroke: var(--paid); stroke-width: 2.5 }
.flow-held { stroke: var(--held); stroke-width: 2; stroke-dasharray: 5 3 }
.tag rect { fill: var(--held) }
.tag text { fill: var(--paper); font-weight: 600 }

.kin[role=button] { outline: none; cursor: pointer }
.kin[role=button]:hover .face { stroke-width: 2.5 }
.kin:is([aria-pressed=true], :focus-visible) .face { stroke: var(--foreground); stroke-width: 3; stroke-dasharray: none }
