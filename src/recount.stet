// Finds the machines whose settled pages differ between two sets of records.

// A machine's settled pages are those in its groups' periods, black and color together. Each kind
// fits in an Int, so their sum needs a u64.
pub data Recount { serial: Text, billed: u64, rebuilt: u64 }
