path {
  vector-effect: non-scaling-stroke;
  stroke: var(--edge);
  stroke-linejoin: round;
  stroke-linecap: round;
}

.outline { fill: var(--body); fill-rule: evenodd; stroke-width: 1 }
.engraving { fill: none; stroke-width: 0.8; opacity: 0.8 }

.metal { --body: #b8863b; --edge: #4d3210 }
.ivory { --body: #fbf1d8; --edge: #87703f }
.wood { --body: #8d5c36; --edge: #3f2410 }
.terracotta { --body: #cf7d4e; --edge: #66300f }
.beadwork { --body: #de5238; --edge: #7a1e0c }

.thumbnail { flex: none; width: 2rem; height: 2rem }
