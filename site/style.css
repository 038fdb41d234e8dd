@import "stet/look";
@palette { color: #d9a441; gray: warm }

:root {
  --font-sans: "Iowan Old Style", "Palatino Linotype", Palatino, Georgia, "Liberation Serif", serif;
  --font-heading: var(--font-sans);
  --font-size: 15px;
  --radius: 4px;
  --brass: #dfb566;
  --dull-brass: #6d5024;
  --ivory: #f3e6c6;
  --soot: #170f09;
}

html, body { margin: 0; height: 100%; color: var(--ivory); background: var(--soot); }
main { position: fixed; inset: 0; display: grid; }

/* The map */
.map { position: relative; overflow: hidden; user-select: none; }
canvas { position: absolute; inset: 0; width: 100%; height: 100%; touch-action: none; }
.no-gpu { position: absolute; inset: 45% 0 auto; text-align: center; }
.names { margin: 0; padding: 0; list-style: none; pointer-events: none; }
.names li {
  position: absolute; margin: 0; padding: 0 0.45em; translate: -50% 0;
  border: 1px solid #c9a05299; border-radius: 0.25em; background: #170f09e0;
  line-height: 1.3; letter-spacing: 0.04em; white-space: nowrap;
}
