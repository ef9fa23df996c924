aside {
  grid-area: panel;
  align-self: start;
  display: grid;
  gap: 0.9rem;
  box-sizing: border-box;
  max-height: calc(100% - 2rem);
  margin: 1rem 0 1rem 1rem;
  padding: 1.1rem 1.2rem;
  overflow-y: auto;
  background: var(--glass);
  border: var(--edge);
  border-radius: 1.1rem;
}

header small { color: var(--dim); font-size: 0.72rem; letter-spacing: 0.12em; text-transform: uppercase; }
h1 { margin: 0; font: 1.7rem/1.15 var(--serif); letter-spacing: 0; }

.countdown p { display: flex; justify-content: space-between; margin: 0 0 0.35rem; color: var(--dim); }
.countdown b { color: white; font-variant-numeric: tabular-nums; }
.track { height: 0.3rem; overflow: hidden; background: #ffffff1f; border-radius: 1rem; }
.track div { height: 100%; background: #8fdcec; transition: width 1s linear; }
.late b { color: var(--coral); }
.late .track div { background: var(--coral); }

ol, ul { display: grid; gap: 0.4rem; margin: 0; padding: 0; list-style: none; }
li { margin: 0; }

.guests li {
  display: grid;
  grid-template: "face name weight" "face place place" / auto 1fr auto;
  column-gap: 0.7rem;
  align-items: center;
  line-height: 1.15;
}
.portrait {
  grid-area: face;
  width: 2.3rem;
  height: 2.3rem;
  background: #1c5570;
  border: 2px solid #ffffff26;
  border-radius: 50%;
  transition: background 300ms, border-color 300ms;
}
.name { grid-area: name; align-self: end; font-weight: 600; }
.weight { grid-area: weight; align-self: end; font-variant-numeric: tabular-nums; }
.place { grid-area: place; align-self: start; color: var(--dim); font-size: 0.8rem; }
.placed .portrait { background: #3b9ab8; border-color: var(--gold); }
.placed .place { color: var(--gold); }

.snug { padding: 0.1rem 0.3rem; color: #2b1c00; font-size: 0.72rem; font-weight: 700; line-height: 1; background: var(--gold); border-radius: 1rem; }
.guests .snug { grid-area: place; place-self: start end; }

.tally { display: flex; gap: 1rem; justify-content: space-between; padding-top: 0.6rem; color: var(--dim); border-top: var(--edge); }
.tally p { margin: 0; }
.tally b { color: white; font-size: 1.15em; font-variant-numeric: tabular-nums; }

.resters { gap: 0.1rem; color: var(--dim); font-size: 0.86rem; }
.resters:empty { display: none; }
.resters li { display: flex; flex-wrap: wrap; gap: 0 0.4rem; align-items: center; }
.rest { margin-left: auto; color: white; font-variant-numeric: tabular-nums; }
.thin { flex-basis: 100%; color: #ffab40; font-size: 0.8rem; font-variant-numeric: tabular-nums; }
.stranded { color: #ff8f8f; font-weight: 600; }

.goals { padding-top: 0.9rem; color: var(--dim); font-size: 0.86rem; border-top: var(--edge); }
.goals li { display: flex; gap: 0.5rem; align-items: center; }
.goals small { font-size: 0.75rem; }
.star { display: flex; }
.won { color: white; }
.won .star { color: var(--gold); }
.won .star :global(svg) { fill: currentColor; }

@media (max-height: 740px) {
  aside { gap: 0.6rem; }
  .guests { gap: 0.2rem; font-size: 0.9rem; }
  .portrait { width: 1.9rem; height: 1.9rem; }
}

/* On a small screen, the party is just its faces and weights, and only the sea shows who's resting. */
@media (max-width: 760px) and (orientation: portrait), (max-height: 600px) {
  aside { gap: 0.5rem; padding: 0.6rem 0.8rem; }
  h1 { font-size: 1.15rem; }
  .guests { grid-template-columns: repeat(5, minmax(0, 2.8rem)); gap: 0.15rem; justify-content: center; }
  .guests li { grid-template: "face" "weight" / 100%; gap: 0.1rem; justify-items: center; }
  .portrait { box-sizing: border-box; width: 100%; max-width: 2.3rem; height: auto; }
  .weight { font-size: 0.62rem; white-space: nowrap; }
  .guests .snug { grid-area: face; margin: -0.2rem -0.15rem 0 0; }
  .tally { padding-top: 0.3rem; font-size: 0.86rem; }
  .name, .place, .resters { position: absolute; width: 1px; height: 1px; overflow: hidden; clip-path: inset(50%); }
  .goals { gap: 0.1rem 0.8rem; padding-top: 0.4rem; font-size: 0.75rem; }
  .goals li { gap: 0.25rem; }
}

/* On a narrow one, the panel runs along the top, and keeps one height so that the ice stays put. */
@media (max-width: 760px) and (orientation: portrait) {
  aside { max-height: none; margin: 0; border-width: 0 0 1px; border-radius: 0; }
  .guests { grid-template-columns: none; grid-auto-flow: column; grid-auto-columns: minmax(0, 2.8rem); }
  .goals { grid-template-columns: auto auto; justify-content: center; }
  .goals li:nth-child(2) { grid-area: 2 / 1 / auto / span 2; justify-self: center; }
}

/* In a crowded row, "kg" goes under its number. */
@media (max-width: 440px) and (orientation: portrait) {
  .guests:has(li:nth-child(8)) .weight { width: min-content; font-size: 0.72rem; line-height: 1; text-align: center; white-space: normal; }
}
