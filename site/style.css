@import "stet/look";
@import "./styles/layout.css";
@import "./styles/drawing.css";
@import "./styles/panels.css";
@import "./styles/sheet.css";

@palette { color: #14665a; gray: cool }

/* By day the plan is sandstone on paper, and in dark mode it's the courtyard at night. */
:root {
  --font-heading: "Iowan Old Style", "Palatino Linotype", Palatino, Georgia, serif;
  --font-size: 15px;
  --night: #10293a;
  --background: light-dark(#fcfaf6, #101d28);
  --gold: light-dark(#9a6a08, #e9c46a);
  --table: light-dark(#f3eee3, #0c1822);
  --paving: light-dark(#e6dac1, #22323e);
  --lane: light-dark(#fffdf7, #42566a);
  --ink: light-dark(#33302b, #dfe4e6);
  --faint-ink: light-dark(#6d6556, #9aa9b3);
  --stone: light-dark(#8d8373, #8795a0);
  --exit: light-dark(#13793c, #5fd68c);
  --trouble: light-dark(#c0341d, #ff8a72);
  --chosen: light-dark(#1660d8, #7fb8ff);
}

.men { --group: light-dark(#17705f, #1d8570) }
.women { --group: light-dark(#87365f, #a34878) }
.chairs { --group: light-dark(#b0690f, #b97618) }
