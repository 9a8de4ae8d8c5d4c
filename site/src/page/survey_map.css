figure { margin: 0 0 0.7rem }
.sheet { position: relative; outline: 1px solid #a89468; background: #e0dcb0 }
canvas { position: absolute; inset: 0; width: 100%; height: 100% }
svg { position: relative; display: block; width: 100% }

polyline { fill: none }
polyline.trial { stroke: #6c584055; stroke-width: 0.6 }
.work { stroke: var(--ink); stroke-width: 1.7 }
.work.bridge { stroke: #d8502c; stroke-width: 4.5 }
.work.cutting { stroke: #d8a830; stroke-width: 4.5 }
.work.tunnel { stroke-dasharray: 1.5 2 }

text { fill: var(--ink); stroke: #f5ecd7cc; stroke-width: 3; paint-order: stroke; font-size: 11.5px; text-anchor: middle }
.station circle { fill: white; stroke: var(--ink); stroke-width: 1.5 }
.station text { font-weight: 600 }
.pin circle { fill: #c8402c; stroke: white }
.pin text { fill: white; stroke: none; font: 600 9.5px var(--font-sans) }
.followed circle { fill: #f0cc54; stroke: var(--ink); stroke-width: 2 }
.followed text { fill: var(--ink) }
.passenger path { fill: #ffffff66; stroke: #33261c33 }
.passenger circle { fill: #1f5a48; stroke: white; stroke-width: 1.5 }

figcaption { display: flex; flex-wrap: wrap; justify-content: space-between; margin-top: 0.4rem; color: #6c5840; font-size: 0.8rem }
.key::before { content: ""; display: inline-block; width: 0.9rem; margin-right: 0.25rem; vertical-align: middle }
.key.bridge::before { border-top: 4px solid #d8502c }
.key.cutting::before { border-top: 4px solid #d8a830 }
.key.tunnel::before { border-top: 2px dotted var(--ink) }
.key.trial::before { border-top: 1px solid #6c584099 }

/* On a phone the map would fill the diary, so the entries come first. */
@media (width < 640px) { figure { order: 1; margin-top: 0.7rem } }
