/* Its height is the same in every phase, so that the ice doesn't move when it changes. */
footer {
  grid-area: dock;
  display: grid;
  grid-template-columns: minmax(0, 1fr);
  gap: 0.5rem;
  place-content: end center;
  justify-items: center;
  box-sizing: border-box;
  height: 7.4rem;
  padding: 0 0.8rem 1rem;
  pointer-events: none;
}
footer > * { pointer-events: auto; }

.notice {
  display: flex;
  gap: 0.7rem 1.6rem;
  align-items: center;
  justify-content: center;
  max-width: 38rem;
  padding: 0.9rem 1.3rem;
  background: var(--glass);
  border: var(--edge);
  border-radius: 1.1rem;
  animation: rise 350ms ease-out;
}
.notice p { margin: 0; font: 1.08rem/1.35 var(--serif); }
.notice h2 { margin: 0 0 0.2rem; font: 1.35rem/1.2 var(--serif); letter-spacing: 0; }
.notice button { flex: none; }
.notice:has(.buttons) { flex-wrap: wrap; }
.notice.season { flex-flow: column nowrap; gap: 0.5rem; text-align: center; }
.season form { display: flex; gap: 0.6rem; align-items: center; margin: 0; }
.season label { display: flex; gap: 0.6rem; align-items: center; margin: 0; line-height: 1.1; text-align: right; }
.season input { flex: none; width: 4.6rem; font-size: 16px; text-align: center; user-select: text; -webkit-user-select: text; }
.season small { font-size: 0.85rem; }
.season .buttons button { padding-inline: 0.6rem; }
.refusal { color: var(--coral); }
.best { color: var(--gold); }
.losses { display: grid; gap: 0.2rem; max-height: 38vh; margin: 0; padding: 0; overflow-y: auto; color: var(--dim); font-size: 0.86rem; line-height: 1.25; text-align: left; list-style: none; }
.losses li { margin: 0; }
.losses b { color: white; }
@keyframes rise { from { opacity: 0; } }

.hint { margin: 0; padding: 0.25rem 0.9rem; text-align: center; background: var(--glass); border-radius: 1rem; pointer-events: none; }
.buttons { display: flex; gap: 0.6rem; justify-content: center; max-width: 100%; }

.swell {
  position: relative;
  isolation: isolate;
  display: grid;
  gap: 0;
  flex: 0 1 auto;
  width: 20rem;
  min-width: 0;
  height: 3.7rem;
  padding: 0;
  align-content: center;
  overflow: hidden;
  line-height: 1.25;
  color: white;
  background: #0d4560;
  border: 2px solid #9fe0e8;
  touch-action: none;
}
.swell[aria-pressed="true"] { border-color: white; box-shadow: 0 0 1.6rem #6fd6e688; }
.swell b { font-size: 1.1rem; }
.swell small { padding: 0 0.9rem; color: #d3f1f7; font-size: 0.74rem; font-weight: 400; line-height: 1.05; white-space: normal; }
.tide { position: absolute; inset: 0 auto 0 0; z-index: -1; background: linear-gradient(90deg, #126a8f, #1686ad); }

.call { flex: none; height: 3.7rem; color: #2b1c00; background: var(--gold); border-color: var(--gold); }
.call:disabled { color: var(--dim); background: var(--glass); border: var(--edge); opacity: 1; }

.stars { display: inline-flex; gap: 0.15em; color: #ffffff55; font-size: 1.15em; }
.stars span { display: flex; }
.won { color: var(--gold); }
.won :global(svg) { fill: currentColor; }

@media (max-width: 760px) {
  .call { padding: 0 0.8rem; }
  .call :global(svg) { display: none; }
}

@media (max-width: 760px) and (orientation: portrait) {
  footer { height: 9.2rem; }
  .notice { flex-direction: column; text-align: center; }
  .notice p { font-size: 1rem; }
}

@media (max-height: 480px) {
  footer { height: 5.4rem; gap: 0.25rem; padding-bottom: 0.4rem; }
  .notice { padding: 0.5rem 0.9rem; }
  .notice.season { gap: 0.3rem; margin-right: 3.2rem; padding-inline: 0.5rem; }
  .notice p, .hint { font-size: 0.85rem; }
  .swell, .call { height: 3.2rem; }
  .swell b { font-size: 1rem; line-height: 1.1; }
}
