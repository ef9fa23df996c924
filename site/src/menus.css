nav { position: absolute; top: 1rem; right: 1rem; display: flex; padding: 0.15rem; background: var(--glass); border: var(--edge); border-radius: 2rem; }
nav button { width: 2.6rem; padding: 0; color: #d9eef6; }

h2 { font: 1.6rem/1.2 var(--serif); letter-spacing: 0; }
h2:focus { outline: none; }
.pause { width: 18rem; text-align: center; }

.levels { display: grid; grid-template-columns: repeat(auto-fill, minmax(14rem, 1fr)); gap: 0.5rem; padding: 0; list-style: none; }
.levels li { margin: 0; }
.levels button { justify-content: space-between; width: 100%; height: 3.1rem; padding-inline: 0.9rem; border-radius: 0.7rem; }

.season { display: flex; gap: 0.9rem; align-items: center; color: var(--dim); }
.season button { flex: none; height: 3.1rem; border-radius: 0.7rem; }

.help { display: grid; gap: 0.5rem; padding: 0; color: #c6dfe9; list-style: none; }
.help li { margin: 0; }
.help b { color: white; }

@media (max-width: 760px) and (orientation: portrait) {
  nav { top: 0.5rem; right: 0.4rem; background: none; border: 0; }
  nav button { width: min(2.3rem, 9vw); min-width: 0; }
}

@media (max-height: 480px) {
  nav { top: 0.5rem; right: 0.5rem; flex-direction: column; }
  nav button { height: min(2.6rem, 10.5vh); min-height: 0; }
}
