@import "stet/look";
@import "./scene.css";

@palette { color: #b8402f; gray: warm }

:root {
  --font-heading: "Iowan Old Style", "Palatino Linotype", Palatino, Georgia, "Liberation Serif", serif;
  --font-size: 14px;
  --paper: light-dark(#f6efe0, #171614);
  --panel: light-dark(#fffcf5, #211f1c);
  --rule: light-dark(#e3d8c2, #38342e);

  /* Downhill, uphill, water and loads keep these colors wherever they're shown. */
  --down: light-dark(#d9902f, #e0a04a);
  --up: light-dark(#4a8a68, #62a882);
  --water: light-dark(#3d9be0, #4aa6ea);
  --cargo: light-dark(#7a4fa8, #b896e0);
  --paid: light-dark(#b8402f, #ec7f6c);
}

html, body { background: var(--paper) }

/* A scrollbar that came or went during a drag would move the bars. */
html { scrollbar-gutter: stable }

h1, h2, h3 { font-family: var(--font-heading); margin: 0 }
p { margin: 0 }

.panel {
  background: var(--panel);
  border: 1px solid var(--rule);
  border-radius: 10px;
  padding: 12px 16px;
}

.crowd-bread { --coat: #e3a23c }
.crowd-dockers, .crowd-dockers_home { --coat: #34538a }
.crowd-shoppers, .crowd-baskets { --coat: #9a4f96 }
.crowd-stone { --coat: #8d8a86 }
.crowd-bathers { --coat: #1fb0b8 }
.crowd-children { --coat: #f07830 }
.crowd-dancers { --coat: #d8305c }
.crowd-fish { --coat: #6fa3c4 }
.crowd-tea_parties { --coat: #ee8fb0 }
.crowd-sightseers { --coat: #7558d6 }

/* Every row of the timetable has the same sixteen columns, so that its hours line up. */
.hours { display: grid; grid-template-columns: repeat(16, minmax(0, 1fr)) }
.hours > .chosen { background: color-mix(in srgb, var(--foreground) 8%, transparent); border-radius: 4px }

.caption { display: flex; flex-wrap: wrap; align-items: baseline; gap: 0 10px }
.caption h3 { font-size: 15px }
.caption small { color: var(--muted-foreground); font-size: 12px }
