.drawing {
  position: absolute;
  inset: 0;
  width: 100%;
  height: 100%;
  max-width: none;
  overflow: visible;
}

line, path {
  vector-effect: non-scaling-stroke;
  stroke-linecap: round;
}

.stave { stroke: #ffffff1a; }
.black-key { fill: #00000030; }

.fan { transition: opacity 0.2s; }
.dimmed { opacity: 0.45; }
.thread { stroke-width: 1; stroke-opacity: 0.72; }
.guide { stroke-width: 2.5; stroke-opacity: 0.85; }

.moment { stroke: #ffffff4d; stroke-dasharray: 1 5; }
.pin { stroke: #fff; stroke-width: 6; }
.selected .moment { stroke: #ffffffb0; stroke-dasharray: none; }
.selected .pin { stroke-width: 8; }

.hollow { stroke: #fff; stroke-width: 8; }
.hole { stroke: var(--night); stroke-width: 5.5; }
.selected .hollow { stroke-width: 10; }
.selected .hole { stroke-width: 7; }

.ghosts line { stroke: #ffffff45; stroke-dasharray: 2 4; }

.bells { stroke: #fff6df; stroke-width: 2.5; stroke-opacity: 0.75; }
