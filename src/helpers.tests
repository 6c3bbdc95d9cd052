// What several modules' tests have in common.
import ./analysis { Analysis }
import ./tree { Position }

// A short search for an order is enough to shuffle the branches, and keeps the tests quick.
pub const short_effort = 30_000

pub fn analyze(source: Str) -> Analysis { Analysis.new(source, effort: short_effort) }

// The actions that lead to a position, which is how the model names it.
pub fn path_to(position: Position) -> List<Text> { position.past.map(move => move.action) }
