@import "stet/look";
@import "./styles/layout.css";
@import "./styles/drawing.css";
@import "./styles/panels.css";
@import "./styles/narrow.css";

@palette { color: #1f56a8; gray: warm }

:root {
  --font-heading: "Iowan Old Style", "Palatino Linotype", Palatino, Georgia, serif;
  --font-size: 14px;
  --desk: light-dark(#efe9dd, #171614);
  --paper: light-dark(#fdfbf6, #22211e);
  --rule: light-dark(#e2dacb, #38352f);
  --ink: light-dark(#33291d, #ece5d8);
  --pencil: light-dark(#756851, #aaa08d);
  --iron: light-dark(#414852, #c3c9d2);
  --earth: light-dark(#b9c49a, #4a5638);
  --earth-edge: light-dark(#66753f, #9db073);
  --line: light-dark(#1f56a8, #8dbcff);
  --fits: light-dark(#13734f, #63dba9);
  --escapes: light-dark(#c92a2a, #ff8078);
  --touches: light-dark(#ffd24a, #b8860b);
  --slides: light-dark(#8a2fb0, #e3a6ff);
}

/* The line, its pins and its rays all turn green together. */
.accepted { --line: var(--fits) }
