svg {
  display: block;
  width: 100%;
  max-height: 4.9rem;
}

output {
  color: var(--pale);
  text-transform: none;
}

.body { fill: #cf8f98 }
.eye { fill: #fff0e8 }
.slime { fill: #d7f5f5; shape-rendering: crispEdges }
.grip { fill: #e3b043 }

.knot {
  fill: rgb(143 227 212 / 0.25);
  stroke: #8fe3d4;
  stroke-width: 0.35;
}

.need { color: #6f8b94 }
.need.fits { color: #8fe3d4 }
.need path { stroke: currentColor; stroke-width: 0.6 }
.need:not(.fits) path { stroke-dasharray: 1 1 }
.need text { fill: currentColor; font-size: 3px }

@media (max-width: 62rem) {
  svg { max-height: 4rem }
  .need text { font-size: 4px }
}
