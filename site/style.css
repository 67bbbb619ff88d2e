@import "stet/look";
@palette { color: #e9b04a; gray: warm }

:root { --font-heading: Georgia, "Iowan Old Style", serif; }
html, body { margin: 0; height: 100%; overflow: hidden; }

main {
  height: 100dvh;
  display: grid;
  grid-template: "easel notebook" minmax(0, 1fr) "tools notebook" auto / minmax(0, 1fr) auto;
}
