@import "stet/look";

@palette { color: #1f4fa8; gray: cool; buttons: ink }

:root {
  --radius: 10px;
  --paper: light-dark(#f4f2ed, #11151c);
  --sheet: light-dark(#fff, #1a202a);
  --steel-light: light-dark(#e3e7ec, #29313d);
  --steel: light-dark(#a7b1be, #5d6a7c);
  --steel-dark: light-dark(#2c3747, #dbe3ee);
  --sky: light-dark(#a9d0f5, #0b1430);
  --haze: light-dark(#f1f0e6, #29304d);
  --tube: light-dark(#6c7a8d, #78869b);
  --good: light-dark(#1d7a4a, #5fd39a);
  --bad: light-dark(#c92222, #ff7b72);
  --on-color: light-dark(#fff, #11151c);
}

html, body { background: var(--paper) }

button.outlined { border: 1px solid color-mix(in srgb, var(--steel) 60%, transparent); background: var(--sheet) }
button.outlined:hover:enabled { border-color: var(--steel-dark) }

/* Each wrench has a color, which is never the red or the green that say how a bolt is. */
[data-wrench="0"] { --wrench: light-dark(#1565d8, #6cb0ff) }
[data-wrench="1"] { --wrench: light-dark(#c25a00, #ffab52) }
[data-wrench="2"] { --wrench: light-dark(#8239c9, #c9a0ff) }
[data-wrench="3"] { --wrench: light-dark(#007c8a, #4fd6e3) }
[data-wrench="4"] { --wrench: light-dark(#c02888, #ff94d2) }
[data-wrench="5"] { --wrench: light-dark(#7d7000, #e0d050) }
[data-wrench="6"] { --wrench: light-dark(#7a4b2e, #d9ab8c) }
[data-wrench="7"] { --wrench: light-dark(#3f4a9e, #a9b2f5) }

[data-nut] { --edge: color-mix(in srgb, var(--nut), var(--steel-dark) 35%) }
[data-nut="loose"] { --nut: var(--sheet) }
[data-nut="waiting"] { --nut: var(--steel) }
[data-nut="visited"] { --nut: var(--steel-dark) }
[data-nut="settled"] { --nut: var(--good) }
[data-nut="reopened"] { --nut: color-mix(in srgb, var(--bad) 25%, var(--sheet)); --edge: var(--bad) }

.app { display: grid; grid-template-columns: 248px minmax(0, 1fr); min-height: 100dvh }

.app > aside {
  position: sticky;
  top: 0;
  display: flex;
  flex-direction: column;
  height: 100dvh;
  overflow: hidden auto;
  background: linear-gradient(var(--sky), var(--haze));
}

.brand-line { display: flex; align-items: start; gap: .5rem; padding: 1rem .6rem 0 1rem }
.brand-line > div { flex: 1; min-width: 0; overflow-wrap: anywhere }
.brand-line small { display: block; font-size: .6875rem; font-weight: 700; letter-spacing: .08em; text-transform: uppercase; color: inherit }

.app > main { display: grid; align-content: start; gap: 1rem; width: 100%; max-width: 80rem; margin-inline: auto; padding: 1rem 1.75rem 2rem }
.app > main > * { min-width: 0 }
.app > main > header { display: flex; flex-wrap: wrap; align-items: center; gap: .5rem 1rem }
.app [role="tablist"] { margin-inline-start: auto }
.app [role="tabpanel"] { padding: 0; margin: 0 }
.sheet { --background: var(--sheet); min-width: 0; padding: 1rem 1.25rem; border: 1px solid var(--border); border-radius: var(--radius); background: var(--sheet) }
.app hgroup { display: flex; flex-wrap: wrap; align-items: baseline; gap: 0 .75rem; overflow-wrap: anywhere }

@media (max-width: 1040px) {
  .app { display: block }
  .app > aside { position: static; height: auto }
  .app > main { padding-inline: .75rem }
}

@media print {
  html, body { background: none }
  .app { display: block }
  .app > aside { position: static; height: auto; background: none }
  .app [role="tablist"], .app header button, .brand-line button { display: none }
}
