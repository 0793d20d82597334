// Finds the groups whose customer differs between two settlements.

// `billed` and `rebuilt` are the customer's name on each side.
pub data Reassignment { group: Text, billed: Text, rebuilt: Text }
