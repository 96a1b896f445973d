svg {
  position: absolute;
  inset: 0;
  width: 100%;
  height: 100%;
  overflow: visible;
  pointer-events: none;
  will-change: transform;
}

line, path {
  fill: none;
  vector-effect: non-scaling-stroke;
  stroke-linecap: round;
}

.playhead { stroke: #ffffff70; }
.glow { stroke-width: 13; stroke-opacity: 0.3; }
.trails { stroke-width: 1.4; }
.beads { stroke: #fff; stroke-width: 4; }
.flash { stroke: #fff3d0; }
