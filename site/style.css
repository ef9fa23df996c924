@import "stet/look";

@palette { color: #3fb4d0 }

body { margin: 0; background: #05202f; }
main { position: fixed; inset: 0; display: grid; grid-template-rows: auto 1fr auto; }
canvas { position: absolute; inset: 0; z-index: -1; width: 100%; height: 100%; }
