@import "stet/look";
@import "./styles/art.css";

@palette { color: #2a5bd7 }

.trucks { display: grid; grid-template-columns: repeat(auto-fill, minmax(18rem, 1fr)); list-style: none }
