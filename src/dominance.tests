import ./enclosures
import ./helpers { path_to }
import ./model
import ./parse
import ./tree { unfold }

// Bob answers Ann's secret choice. The scores are his, after each answer to low and to high.
fn bobs_verdicts(after_low: [Str], after_high: [Str]) -> List<Text> {
  var source = """
    players Ann, Bob
    turn card: Ann
      low, high: seen by nobody
    turn reply: Bob
      a, b, c: seen by Ann
    """
  for index, action in ["a", "b", "c"] {
    source.add("\nscore 0, {after_low[index]} if card is low and reply is {action}")
    source.add("\nscore 0, {after_high[index]} if card is high and reply is {action}")
  }

  game = parse.game(source)
  tree = unfold(game)
  verdicts(tree, enclosures.find(game, tree.positions)[1])
    .map(verdict => "{verdict.action} < {verdict.alternative}")
}

test "an action that loses to one alternative at each position is dimmed" {
  expect bobs_verdicts(["0", "1", "2"], ["0", "1", "2"]) == ["a < b", "b < c"]

  // Here a's 3 is above b's 1, but those are at different positions.
  expect bobs_verdicts(["3", "5", "9"], ["0", "1", "-9"]) == ["a < b"]
  expect bobs_verdicts(["9e12", "9000000000000.000001", "9e12"], ["-9e12", "0", "0"]) == ["a < b"]
}

test "a tie, a win somewhere, or a different winner at each position saves an action" {
  expect bobs_verdicts(["1", "1", "1.0"], ["0", "5", "5"]).is_empty()
  expect bobs_verdicts(["0", "1", "1"], ["1", "0", "0"]).is_empty()
  expect bobs_verdicts(["0", "1", "-1"], ["0", "-1", "1"]).is_empty()
}

test "the dimmed actions are the model's" (seed: Int) {
  sample = model.drawable(seed)
  game = parse.game(sample.source())
  tree = unfold(game)
  for enclosure in enclosures.find(game, tree.positions) {
    found = verdicts(tree, enclosure)
    path = path_to(tree.positions[enclosure.members[0]])
    for action in sample.actions_at(path) {
      expect found.any(verdict => verdict.action == action) == sample.is_dimmed(path, action)
    }

    expect found.size < sample.actions_at(path).size  // The player always has something left.
    for verdict in found {
      expect sample.loses_to(path, verdict.action, verdict.alternative)
    }
  }
}
