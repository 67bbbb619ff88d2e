@import "stet/look";
@palette { color: #e9b04a; gray: warm }

:root {
  --font-heading: Georgia, "Iowan Old Style", serif;
  --bark: #94704f;
  --stripes: #ebc46d;
  --lichen: #7ca566;
  --soot: #55546a;
  --chalk: #e4e0d3;
  --clay: #c85e3e;
}

svg .bark { fill: var(--bark); }
svg .stripes { fill: var(--stripes); }
svg .lichen { fill: var(--lichen); }
svg .soot { fill: var(--soot); }
svg .chalk { fill: var(--chalk); }
svg .clay { fill: var(--clay); }

html, body { margin: 0; height: 100%; overflow: hidden; }

main {
  height: 100dvh;
  display: grid;
  grid-template:
    "caption notebook" auto
    "easel notebook" minmax(0, 1fr)
    "tools notebook" auto
    / minmax(0, 1fr) auto;
}

.tools { grid-area: tools; display: flex; flex-wrap: wrap; align-items: center; justify-content: center; gap: 0.2rem min(1.1rem, 2vw); padding: 0.4rem; }
.shelf { display: flex; align-items: center; gap: inherit; }
.tools [role="group"] { display: flex; align-items: center; gap: 2px; }
.tools .ghost { color: var(--foreground); }
main button[aria-pressed="true"] { background: #e9b04a2b; box-shadow: inset 0 0 0 2px var(--primary); }

aside { grid-area: notebook; width: 19.5rem; padding: 0.7rem 0.9rem; overflow-y: auto; }
.open-notebook { display: none; }
.close { position: absolute; top: 0.8rem; right: 0.8rem; }

/* A phone's second shelf has nine buttons, and they narrow to fit it. */
@media (max-width: 30rem) {
  .shelf button.icon { min-width: 0; max-width: calc((100vw - 3rem) / 9); }
}

@media (max-width: 56rem) {
  aside { display: none; }
  .open-notebook { display: inline-flex; }
}
