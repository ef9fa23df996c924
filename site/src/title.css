section {
  grid-area: panel;
  align-self: center;
  display: grid;
  gap: 1rem;
  padding: 1rem 0 1rem clamp(1.5rem, 5vw, 5rem);
  text-shadow: 0 1px 0.8rem #03141f;
}
h1 { margin: 0; font: clamp(2.2rem, min(5.2vw, 11vh), 4.6rem)/1 var(--serif); letter-spacing: -0.02em; }
h1 i { color: #9fe0e8; }
p { margin: 0; color: #c6dfe9; font-size: 1.05rem; line-height: 1.5; }
b { color: white; }
.lead { color: white; font: italic 1.4rem/1.3 var(--serif); }
.buttons { display: flex; flex-wrap: wrap; gap: 0.6rem; margin-top: 0.5rem; text-shadow: none; }
.buttons button { min-width: 6rem; height: 3rem; font-size: 1.05rem; }
small { color: var(--gold); }

@media (max-width: 760px) and (orientation: portrait) {
  section { grid-area: dock; gap: 0.7rem; padding: 0.5rem 1.4rem 2rem; text-align: center; }
  h1 { font-size: 2.8rem; }
  .lead { font-size: 1.15rem; }
  p { font-size: 0.95rem; }
  .buttons { justify-content: center; }
}

@media (max-height: 480px) {
  section { gap: 0.5rem; }
  p, .lead { font-size: 0.9rem; line-height: 1.3; }
}
