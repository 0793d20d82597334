// Counts of pages.

pub type Count = Int where it >= 0
