import ./helpers { analyze, path_to }
import ./model
import ./ratio { Ratio }

// Bob doesn't see the card.
fn habit_of(replies: Str) -> Split? {
  source = """
    players Ann, Bob
    turn card: chance
      high, low: seen by Ann
    turn reply: Bob
    {replies}
    score 0, 0
    """
  find(Analysis.new(source))[0]
}

const when_high = "  call, fold if card is high: seen by Ann"
const when_low = "  fold, call if card is low: seen by Ann"
const refusal = "Bob can't tell two positions apart, so no plan can have"

test "look-alikes can give one habit with different odds, in different orders" {
  expect habit_of("{when_high}: odds 1, 2\n{when_low}: odds 4, 2")?.share("call") == Ratio.of(1, 3)
}

test "odds on a line that's never available make no habit" {
  unavailable = "  raise if card is high and card is low: seen by Ann: odds 5"
  expect habit_of("{when_high}\n{when_low}\n{unavailable}") is none
}

test "a habit can't depend on what its player doesn't see" {
  expect habit_of("{when_high}: odds 1, 2\n{when_low}: odds 1, 2") fails Mistake {
    line: 4,
    message: "{refusal} the habit (call: 1, fold: 2) when card is high, "
      + "and the habit (fold: 1, call: 2) when card is low",
  }

  expect habit_of(
    "{when_high}: odds 1000000, 999999\n{when_low}: odds 999998, 999999"
  ) fails Mistake { line: 4, .. }
}

test "look-alikes can't mix a habit with a free choice, in one turn or across two" {
  expect habit_of("{when_high}\n{when_low}: odds 1, 1") fails Mistake {
    line: 4,
    message: "{refusal} a free choice when card is high, "
      + "and the habit (fold: 1, call: 1) when card is low",
  }

  expect habit_of("{when_high}: odds 1, 1\n{when_low}") fails Mistake { line: 4, .. }

  two_turns = """
    players Bob
    turn card: chance
      high, low: seen by nobody
    turn against high: Bob if card is high
      call, fold: seen by nobody: odds 1, 2
    turn against low: Bob if card is low
      call, fold: seen by nobody
    score 0
    """
  analysis = Analysis.new(two_turns)
  expect find(analysis) fails Mistake { line: 6, .. }
}

test "the enclosures' habits and the refusals are the model's" (seed: Int) {
  sample = model.drawable(seed).with_habits(seed)
  analysis = analyze(sample.source())
  if not sample.habits_agree() {
    expect find(analysis) fails Mistake { .. }
    return
  }

  habits = find(analysis)
  for position, enclosure in analysis.enclosure_of {
    path = path_to(analysis.tree.positions[position])
    for action in sample.actions_at(path) {
      expect habits[enclosure]?.share(action)
        == sample.habit_at(path).get(action).map(((odds, total)) => Ratio.of(odds, total))
    }
  }
}
