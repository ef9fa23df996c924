// How often the page renews the hint, which is every 0.4 s.
pub const ticks_between_hints = 12

// Reads the hint once, does just what it says, and keeps to that for these ticks.
pub fn follow_the_hint(edit session: Session, ticks: Int) {
  hint = session.advice()
  if hint == :call_in { session.call_in() }
  for _ in 0..ticks { _ = session.tick(hint is :round_off | :snap) }
}
