svg { cursor: crosshair; }
svg.pointing { cursor: pointer; }

circle { fill: none; stroke: white; stroke-width: 0.4; }
path { fill: none; stroke: white; stroke-width: 7; stroke-linecap: round; stroke-opacity: 0.25; }
.hovered { opacity: 0.45; }

line { stroke: white; stroke-width: 0.8; stroke-linecap: round; stroke-dasharray: 0.1 2.2; }
line.cutting { stroke: #ff7a7a; stroke-width: 0.5; stroke-dasharray: none; }

.name { font: italic 500 9px Georgia, serif; fill: #e9eef6; }
.name.dimmed { fill: #5d6675; }
.weight {
  font-size: 3.8px;
  font-weight: 600;
  fill: #d5dce8;
  stroke: #11161f;
  stroke-width: 1.6;
  stroke-linejoin: round;
  paint-order: stroke;
}
.forecast { inset-block: auto 0.4rem; color: #f2c879; }

@media (max-width: 700px) { .weight { font-size: 6.5px; } }
