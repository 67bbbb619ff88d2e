@import "stet/look";
@palette { color: #e9b04a; gray: warm }

:root {
  --font-heading: Georgia, "Iowan Old Style", serif;
  --bark: #94704f;
  --stripes: #ebc46d;
  --lichen: #7ca566;
  --soot: #55546a;
  --chalk: #e4e0d3;
  --clay: #c85e3e;
}

html, body { margin: 0; height: 100%; overflow: hidden; }

main {
  height: 100dvh;
  display: grid;
  grid-template: "easel notebook" minmax(0, 1fr) "tools notebook" auto / minmax(0, 1fr) auto;
}

.tools { grid-area: tools; display: flex; flex-wrap: wrap; justify-content: center; gap: 0.2rem min(1.6rem, 2vw); padding: 0.4rem; }
.tools [role="group"] { display: flex; align-items: center; gap: 2px; }
main button[aria-pressed="true"] { background: #e9b04a2b; box-shadow: inset 0 0 0 2px var(--primary); }
