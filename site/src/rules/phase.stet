// How far a level or a season has got.

// It's waiting at its briefing. A level is over once its party has arrived, and a season once too
// many seals are lost.
pub type Phase = waiting | playing | over
