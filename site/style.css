@import "stet/look";

@palette { color: #e8823a; gray: warm }

:root {
  --radius: 10px;
  --font-heading: "Iowan Old Style", "Palatino Linotype", Palatino, Georgia, "Liberation Serif", serif;

  --enlarge: 1;

  --cold: #8d8aa0;
  --cool: #58a6e8;
  --warm: #ecc44d;
  --hot: #ff6a4a;
  --alarm: #ff4f6e;
  --chalk: #f6ecdc;
  --panel: #271e1a;
  --edge: #45362e;
}

@property --glow { syntax: "<number>"; inherits: true; initial-value: 0 }

h2 { font-family: var(--font-heading) }

body {
  background: #1b1512 radial-gradient(ellipse 70% 70% at 34% 68%, #3b271c, transparent) fixed;
}

/* A scrollbar that came as the inspector grew would push the kiln aside. */
@media (max-width: 899px) {
  html:not(:has(:modal)) { overflow-y: scroll }
}

[data-zone="cold"] { --zone: var(--cold) }
[data-zone="cool"] { --zone: var(--cool) }
[data-zone="warm"] { --zone: var(--warm) }
[data-zone="hot"] { --zone: var(--hot) }

/* A glaze's color hints at its zone: blues are cool, yellows and greens warm, and reds hot. */
[data-glaze="none"] { --glaze: #d9a271 }
[data-glaze="turquoise"] { --glaze: #17a9c4 }
[data-glaze="cobalt"] { --glaze: #2750cf }
[data-glaze="honey"] { --glaze: #e6a516 }
[data-glaze="celadon"] { --glaze: #86b765 }
[data-glaze="oxblood"] { --glaze: #c01f24 }
[data-glaze="plum"] { --glaze: #a02260 }
