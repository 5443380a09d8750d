@import "stet/look";
@palette { color: #f2c45a; gray: cool }

:root {
  color-scheme: dark;
  --font-size: 15px;
  --font-heading: "Iowan Old Style", "Palatino Linotype", Palatino, Georgia, serif;
  --ink: #e9eef7;
  --faint: #9fb0c8;
  --glass: rgb(7 13 28 / 0.78);
}

html, body { margin: 0; height: 100%; overflow: hidden; background: #040a1a; }
main { color: var(--ink); }
canvas { position: fixed; inset: 0; width: 100%; height: 100%; touch-action: none; cursor: crosshair; }

.panel {
  background: var(--glass);
  border: 1px solid rgb(160 190 240 / 0.16);
  border-radius: 14px;
}

.no-gpu { position: fixed; inset: 45% 1rem auto; text-align: center; }

/* The words and the tools leave the room that stage.stet's margins count on. */

main > footer {
  position: fixed;
  inset: auto 8px 12px;
  display: grid;
  justify-items: center;
  gap: 6px;
  pointer-events: none;
}

.hint { margin: 0; color: var(--faint); font-size: 0.9rem; text-align: center; text-shadow: 0 1px 6px #000; }
.hint b { color: var(--ink); font-weight: 600; }

.tools { display: flex; gap: 2px; padding: 5px; pointer-events: auto; }

.tools button {
  display: grid;
  justify-items: center;
  gap: 3px;
  min-width: 64px;
  padding: 7px 9px 5px;
  border-radius: 10px;
  font-size: 0.76rem;
  white-space: nowrap;
}

.tools svg { width: 21px; height: 21px; }
.tools span { color: var(--faint); }
.tools button:hover { background: rgb(255 255 255 / 0.06); }
.tools [aria-pressed="true"] { background: color-mix(in srgb, currentColor 18%, transparent); box-shadow: inset 0 0 0 1px; }
.tools [aria-pressed="true"] span { color: var(--ink); }
