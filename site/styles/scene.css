/* The roadside, which is drawn at dusk in dark mode. */
.scene {
  display: flex;
  flex: 1;
  align-items: end;
  overflow: hidden;
  background: linear-gradient(light-dark(#a5dcfb, #37427f), light-dark(#e9f8ff, #c596ae));
}

.scene > svg { overflow: visible }
.sun { fill: light-dark(#ffd84d, #fff4d6) }
.cloud { fill: light-dark(white, #a29cc8) }
.far-hill { fill: light-dark(#c3e8c4, #7585ad) }
.hill { fill: light-dark(#a0d9a2, #5d8594) }
.wall { fill: #c3cad8 }
.roof { fill: #dfe5ee }
.roof.canopy { fill: #ef4b45 }
.art .sign { font-size: 15px }
.art .parking { font-size: 23px; fill: white }

.clearance { stroke: #126b39; stroke-width: 2; stroke-dasharray: 5 6 }
.clearance.too-low { stroke: #d21f1a; stroke-width: 3 }

.ground-unknown rect { fill: #dcdfe6 }
.ground-pavement rect { fill: #66718c }
.ground-pavement path { stroke: #ffe08a; stroke-width: 3; stroke-dasharray: 28 22 }
.ground-gravel rect { fill: #dcc59b }
.ground-gravel path { stroke: #a08a63; stroke-width: 4; stroke-dasharray: 1 13 3 21 0 9 }
.ground-mud rect { fill: #94633e }
.ground-mud path { stroke: #6b4427; stroke-width: 7; stroke-dasharray: 46 38 14 52 }

.ghostly { fill: #ffffff99; stroke: #66718c; stroke-dasharray: 4 5 }
.tarp { fill: #ccd3e2 }
.art .unknown { fill: #566180; font-size: 30px }
.art .unknown.small { font-size: 18px }

.stranded { color: #6f9bd8 }
.driven .hub { fill: #ff922b }
.bubble { color: #d21f1a; font-size: 22px }
.rider:nth-child(2n) .skin { fill: #a86f48 }

@media (prefers-reduced-motion: no-preference) {
  .arriving { animation: arrive 0.9s ease-out }
  .arriving .wheel { animation: roll 0.9s ease-out }
}

@keyframes arrive { from { translate: -320px } }
@keyframes roll { from { rotate: -2turn } }
