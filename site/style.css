@import "stet/look";

@palette { color: #3fb4d0 }

:root {
  --font-size: 15px;
  --serif: "Iowan Old Style", "Palatino Linotype", Palatino, Georgia, serif;
  --glass: #061a28e0;
  --edge: 1px solid #ffffff21;
  --dim: #a3c1cf;
  --gold: #ffc247;
  --coral: #ff9c7d;
}

body { margin: 0; background: #05202f; }

/* The canvas fills the window, and #pool is the part of it that the ice is kept in. */
main {
  position: fixed;
  inset: 0;
  display: grid;
  grid-template: "panel pool" minmax(0, 1fr) "panel dock" auto / min(19.5rem, 36vw) minmax(0, 1fr);
  color: #f2fafd;
  user-select: none;
  -webkit-user-select: none;
  -webkit-touch-callout: none;
  -webkit-tap-highlight-color: transparent;
}
@media (max-height: 600px) {
  main { grid-template-columns: 15.5rem minmax(0, 1fr); }
}

/* In a column narrower than this, the title wraps into more lines than a low window has room for. */
main.title { grid-template-columns: clamp(21rem, 46vw, 31rem) minmax(0, 1fr); }

canvas { position: absolute; inset: 0; z-index: -1; width: 100%; height: 100%; touch-action: none; }
#pool { grid-area: pool; margin-top: 0.6rem; pointer-events: none; }

/* In a low window, the toolbar runs down the right edge. */
@media (max-height: 480px) {
  #pool { margin-right: 3.4rem; }
}

dialog { width: min(36rem, 100vw - 2rem); color: #f2fafd; background: #082233; border: var(--edge); border-radius: 1.1rem; }

button { min-height: 2.6rem; padding-inline: 1.2rem; font-weight: 600; border-radius: 2rem; }
button:where(:not(.primary, .ghost)) { background: #ffffff14; border-color: #ffffff38; }
button.primary { color: #06293b; background: #e9f8fd; border-color: transparent; }
button.primary:hover { background: white; }

@media (max-width: 760px) and (orientation: portrait) {
  main, main.title { grid-template: "panel" auto "pool" minmax(0, 1fr) "dock" auto / minmax(0, 1fr); }
}
