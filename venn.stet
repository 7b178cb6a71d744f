// Sizes and positions circles so that their overlaps approximate those of some sets, and reports
// every region that the picture gets wrong.

pub module

import ./counting/sets

pub type Sets = sets.Sets
pub type SetsError = sets.SetsError
