@import "stet/look";
@palette { color: #f0b040; gray: cool }

:root { --font-size: 14px; --font-heading: Georgia, "Times New Roman", serif; }
html, body { margin: 0; height: 100%; overflow: hidden; background: #0d1520; }
main { display: grid; grid-template: 100dvh / minmax(0, 1fr) 320px; }

/* The floor */
.stage { position: relative; overflow: hidden; }
.stage canvas { position: absolute; width: 100%; height: 100%; touch-action: none; }
.stage .alert { position: absolute; inset: 2rem 2rem auto; }
.plates { pointer-events: none; user-select: none; }
.plates > * {
  position: absolute;
  translate: -50% -42%;
  padding: 0.12em 0.5em;
  border-radius: 0.35em;
  font: 600 1em/1.15 system-ui, sans-serif;
  white-space: nowrap;
  color: #f4ead2;
  background: #2a1e16;
}

/* The panel */
aside {
  display: flex;
  flex-direction: column;
  gap: 0.9rem;
  padding: 1.1rem 1.2rem;
  overflow-y: auto;
  background: #111b28;
  border-left: 1px solid #26364a;
}
aside > footer { display: grid; gap: 0.6rem; margin-top: auto; }
.demand { display: grid; grid-template-columns: auto 1fr 1.3em; gap: 0.6rem; align-items: center; }
.demand input { min-width: 0; }
.demand output { text-align: right; font-variant-numeric: tabular-nums; }
h1 { margin: 0; font-size: 1.7rem; font-weight: 400; color: #f4ead2; }
