@import "stet/look";

@palette { color: #b5d94e; gray: warm }

:root {
  --font-heading: "Iowan Old Style", "Palatino Linotype", Palatino, Georgia, serif;
  --cream: #fbf6df;
  --sap: #d7f25c;
  --shade: rgb(10 20 14 / 0.78);
  color-scheme: dark;
  background: #0b1810;
}

/* The rows have fixed heights, so that the thicket never shifts when the words change. */
main {
  position: fixed;
  inset: 0;
  display: grid;
  grid-template: 76px minmax(0, 1fr) 104px / 100%;
  overflow: hidden;
  color: var(--cream);
  background: #0b1810;
  user-select: none;
}

main > header, main > footer, #clearing { position: relative; pointer-events: none }
main button { pointer-events: auto }

.thicket {
  position: absolute;
  inset: 0;
  width: 100%;
  height: 100%;
  cursor: crosshair;
  touch-action: none;
}

.pill {
  display: flex;
  align-items: center;
  gap: 2px;
  padding: 3px 8px;
  border-radius: 99px;
  background: var(--shade);
  box-shadow: 0 0 0 1px rgb(255 255 255 / 0.12);
  pointer-events: auto;
}

.pill button { border-radius: 99px; color: inherit; min-width: 40px; height: 40px }
.pill button[aria-disabled="true"] { opacity: 0.35 }
.pill button svg { width: 20px; height: 20px }

main > footer { display: grid; align-content: end; justify-items: center; gap: 8px; padding: 0 8px 12px }
.controls { display: flex; gap: 8px }

.path-map { width: 150px; height: 44px }
.path-map .stone { fill: rgb(251 246 223 / 0.3) }
.path-map .stone.start { fill: var(--sap) }
.path-map .searcher { fill: var(--cream); stroke: var(--cream); stroke-width: 2.4; stroke-linecap: round }
