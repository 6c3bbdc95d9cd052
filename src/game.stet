// A game as its designer describes it, before it's unfolded into a tree.

// Something wrong with the description, in words for the designer.
pub data Mistake { line: Int?, message: Text }

// Scores are exact, so that rounding never decides which action is worse.
pub type Score = Decimal(6)

pub type Odds = Int where 1 <= it <= 1_000_000

// A player is an index into the game's players.
pub type Mover = chance | player(Size)

// Play goes through the steps from first to last, and skips each one whose condition doesn't hold.
pub data Game { title: Text?, players: List<Text>, steps: List<Step> }

pub type Step = turn(Turn) | payoff(Payoff)

pub data Turn { line: Int, name: Text, mover: Mover, condition: Condition, offers: List<Offer> }

// An action that's available in a turn whenever the condition holds.
pub data Offer { line: Int, move: Frozen<Move>, condition: Condition }

// `seen_as` has what the move looks like to each of the other players who see it. It only has
// `odds` if they're written.
pub data Move { turn: Text, mover: Mover, action: Text, seen_as: Map<Int, Text>, odds: Odds? }

// Ends the play, with a score for each player.
pub data Payoff { line: Int, scores: List<Score>, condition: Condition }

// A condition holds if all the tests of some alternative pass.
pub data Condition { alternatives: List<List<Test>> }

// Asks whether one of these actions was taken in this turn.
pub data Test { turn: Text, actions: List<Text>, is_negated: Bool }

pub fn Step.line(self) -> Int {
  match self {
    :turn(turn) => turn.line
    :payoff(payoff) => payoff.line
  }
}

pub fn Step.condition(self) -> read Condition {
  match self {
    :turn(turn) => turn.condition
    :payoff(payoff) => payoff.condition
  }
}

pub fn Turn.has_odds(self) -> Bool { @offers.any(offer => offer.move.odds is not none) }

pub fn Condition.always() -> Condition { Condition { alternatives: [[]] } }

// What a test means. A turn that was skipped has no move, so it `is not` any action.
pub spec fn is_passed(test: Test, past: [Frozen<Move>]) -> Bool {
  if test.is_negated {
    every move in past { move.turn != test.turn or not test.actions.has(move.action) }
  } else {
    any move in past { move.turn == test.turn and test.actions.has(move.action) }
  }
}

pub spec fn are_passed(tests: [Test], past: [Frozen<Move>]) -> Bool {
  every test in tests { is_passed(test, past) }
}

pub spec fn is_met(condition: Condition, past: [Frozen<Move>]) -> Bool {
  any tests in condition.alternatives { are_passed(tests, past) }
}

pub spec fn applies(step: Step, past: [Frozen<Move>]) -> Bool {
  match step {
    :turn(turn) => is_met(turn.condition, past)
    :payoff(payoff) => is_met(payoff.condition, past)
  }
}

pub fn Condition.holds(self, past: [Frozen<Move>]) -> Bool {
  claim result == is_met(self, past)

  @alternatives.any(tests => tests.all(test => test.passes(past)))
}

pub fn Test.passes(self, past: [Frozen<Move>]) -> Bool {
  claim result == is_passed(self, past)

  was_taken = past.any(move => move.turn == @turn and @actions.has(move.action))
  was_taken != @is_negated
}

pub fn Game.name_of(self, mover: Mover) -> Text {
  match mover {
    :chance => "chance"
    :player(player) => @players[player]
  }
}

pub fn Game.turn_at(self, step: Size) -> read Turn {
  :turn(turn) = @steps[step] else panic("a position's step is a turn")
  turn
}
