.section {
  flex: 1 1 12rem;
  min-width: 0;
  max-width: 560px;
  height: 56px;
  margin-block: -0.35rem;
  mask-image: linear-gradient(to right, transparent, #000 6%, #000 92%, transparent);
}

.water { fill: #4a8cb4 }
.ground { fill: #46502c; stroke: #7c8c4c }
.work { fill: none; stroke: var(--paper); stroke-width: 1.5 }
.bridge { stroke: #f08c64; stroke-width: 3.5 }
.tunnel { stroke-dasharray: 2 3 }
.train { fill: #d84c3c }
text { fill: var(--paper); font-size: 11px; text-anchor: middle }
.tick path { stroke: #f0cc54 }
.tick text { fill: #f0cc54 }
.halt circle { fill: var(--walnut); stroke: var(--paper); stroke-width: 1.5 }
