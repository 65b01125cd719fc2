.ruler { max-width: 22.5rem }

svg {
  display: block;
  width: 100%;
}

output {
  color: var(--pale);
  text-transform: none;
}

.body { fill: #cf8f98 }
.eye { fill: #fff0e8 }
.slime { fill: #d7f5f5; shape-rendering: crispEdges }
.grip { fill: #e3b043 }

.knot {
  fill: rgb(143 227 212 / 0.25);
  stroke: #8fe3d4;
  stroke-width: 0.35;
}

.need {
  display: flex;
  align-items: center;
  font-size: 0.75rem;
  line-height: 1.5;
  white-space: nowrap;
  color: #7f9ba4;
}

/* The margin is one bead of the drawing, where the tail starts. */
.bar { flex: none; margin: 0 0.5rem 0 calc(100% / 86); border-top: 2px dashed }
.need.fits { color: #8fe3d4 }
.need.fits .bar { border-top-style: solid }

@media (max-width: 62rem) {
  .ruler { max-width: 18.5rem }
  .need { line-height: 1.2 }
}

/* On an upright phone, there's no room for the words beside their bar. */
@media (max-width: 36rem) {
  .ruler { max-width: 13rem }
  .need { flex-direction: column; align-items: start; margin-top: 0.3rem }
}
