// What depots have left to spend.

pub type Budget = Int where 0 <= it <= 1_000_000_000_000

// A game has an entry for every depot, which is 0 unless it's national.
pub type Budgets = Map<Text, Budget>
