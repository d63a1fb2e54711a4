figure { margin: 0 }
svg { display: block; width: 100%; height: auto }
text { fill: var(--muted-foreground); font-size: 12px }
text.name { fill: var(--foreground); font-weight: 600 }

rect, .key { --shade: color-mix(in srgb, var(--edge) 24%, var(--background)) }
.untested { --shade: var(--wash) }
rect { fill: var(--shade); shape-rendering: crispEdges }

.axes { fill: none; stroke: var(--input) }
.planned { fill: none; stroke: var(--foreground); stroke-width: 2 }
.pass { fill: var(--success) }
.pass.disputed { fill: var(--warning) }
.failure { stroke: var(--destructive); stroke-width: 3; stroke-linecap: round }

figcaption { margin-top: .5rem; display: flex; flex-wrap: wrap; justify-content: center; gap: .25rem .875rem; color: var(--muted-foreground); font-size: .75rem }
.key::before { content: ""; display: inline-block; width: .75rem; height: .75rem; margin-inline-end: .25rem; border: 1px solid var(--edge); border-radius: 2px; background: var(--shade); vertical-align: -.1em }
