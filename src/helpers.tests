// What several modules' tests have in common.
import ./analysis { Analysis }
import ./tree { Position }

// A short search for an order is enough to shuffle the branches, and keeps the tests quick.
pub const short_effort = 30_000

pub fn analyze(source: Str) -> Analysis { Analysis.new(source, effort: short_effort) }

// The actions that lead to a position, which is how the model names it.
pub fn path_to(position: Position) -> List<Text> { position.past.map(move => move.action) }

// The one-card bluff, with a high card one time in four. `opening` and `reply` are the lines of
// actions in Ann's turn and in Bob's.
pub fn rare_bluff(
  opening: [Str] = ["bet, fold: seen by Bob"],
  reply: [Str] = ["call, fold: seen by Ann"],
) -> Text {
  """
    players Ann, Bob
    turn card: chance
      high, low: seen by Ann: odds 1, 3
    turn opening: Ann
      {opening.join("\n  ")}
    score -1, 1 if opening is fold
    turn reply: Bob
      {reply.join("\n  ")}
    score 1, -1 if reply is fold
    score 2, -2 if card is high
    score -2, 2
    """
}
