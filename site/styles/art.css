/* The drawings. A vehicle's paint is its `color`, from which its shades are mixed. */
.art {
  --line: #26304a;
  display: block;
  width: 100%;
  stroke: var(--line);
  stroke-width: 1.4;
  stroke-linejoin: round;
  stroke-linecap: round;
}

.art text { stroke: none; fill: var(--line); font-weight: 800; text-anchor: middle }
.art .fleet-number { font-size: 8.5px }

.art .paint { fill: currentColor }
.art .shade { fill: color-mix(in oklab, currentColor 72%, #26304a) }
.art .tint { fill: color-mix(in oklab, currentColor 50%, white) }
.art .white { fill: #fffdf7 }
.art .glass { fill: #d5f1ff }
.art .chrome { fill: #dfe5ee }
.art .steel { fill: #66718c }
.art .tire { fill: #363f58 }
.art .beacon { fill: #ffc233 }
.art .warning-red { fill: #ef4b45 }
.art .skin { fill: #d9a074 }
.art .pupil { fill: var(--line); stroke: none }

.art :is(.line, .pipe, .limb, .knobs, .lugs, .tape, .sprinkles) { fill: none }
.art .pipe { stroke: #4c5773; stroke-width: 3.2 }
.art .limb { stroke: #3a4c86; stroke-width: 5.5 }
.art .knobs { stroke-width: 3; stroke-dasharray: 4 3; stroke-linecap: butt }
.art .lugs { stroke-width: 1.8; stroke-dasharray: 0 2 }
.art .tape { stroke: white; stroke-width: 2.2; stroke-dasharray: 7 7 }
.art .sprinkles { stroke: #e0358b; stroke-width: 2.6; stroke-dasharray: 2.4 7 }
