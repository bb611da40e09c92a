@import "stet/look";
@import "./styles/art.css";
@import "./styles/scene.css";
@import "./styles/frame.css";
@import "./styles/facets.css";
@import "./styles/stage.css";
@import "./styles/catalog.css";
@import "./styles/board.css";
@import "./styles/holding.css";
@import "./styles/saving.css";
@import "./styles/details.css";
@import "./styles/offer.css";
@import "./styles/training.css";
@import "./styles/narrow.css";

@palette { color: #2f55c8 }

:root {
  --radius: 10px;
  --gutter: 1.25rem;
  --font-heading: ui-rounded, "Nunito", "Trebuchet MS", system-ui, sans-serif;
  --paper: light-dark(#fbf6ea, #141a2b);
  --panel: light-dark(#ffffff, #1e263c);
  --edge: light-dark(#e6dfcd, #323c58);
  --navy: #26304a;
  --hazard: #ffc233;
  --highlight: light-dark(#fff7dc, #33301f);
}

/* Each verdict has one pair of colors, wherever it appears. */
.is-will_work { --tone: light-dark(#126b39, #7fe3a5); --wash: light-dark(#d3f3dd, #17412c) }
.is-might_work { --tone: light-dark(#7d5000, #ffd375); --wash: light-dark(#ffe9b0, #4a3a12) }
.is-ruled_out { --tone: light-dark(#a82b28, #ffa8a1); --wash: light-dark(#fde0dc, #4d2427) }
