// How far along a job and each of its colors are, with the screens that are in the shop today. The
// words for these are in the page, which also knows what's due back.

pub type Progress = ready | to_expose | to_coat | to_take | to_reuse | to_wash | missing
pub type Readiness = ready | preparing | needs_washing | short
