// What depots have left to spend.

pub const max_budget = 1_000_000_000_000
pub type Budget = Int where 0 <= it <= max_budget

// A game has an entry for every depot, which is 0 unless it's national.
pub type Budgets = Map<Text, Budget>
