import random
import ./helpers { path_to }
import ./model
import ./parse

// Lists each way to play from `target`, as in "bet call: 2 -2".
fn plays_from(tree: Tree, target: Target, path: Str) -> List<Text> {
  match target {
    :ending(ending) => {
      scores = tree.endings[ending].scores.map(score => score.text().without_trailing_zeros())
      ["{path.trim()}: {scores.join(" ")}"]
    }
    :position(position) => tree.positions[position].branches.flat_map(branch => {
      plays = plays_from(tree, branch.target, "{path} {branch.action}")
      expect plays.size == branch.end_ending - branch.first_ending
      plays
    })
  }
}

fn plays(source: Str) -> List<Text> { plays_from(unfold(parse.game(source)), :position(0), "") }

test "conditions skip turns and actions, and the first score that applies ends the play" {
  expect plays("""
    players Ann, Bob
    turn opening: Ann
      fold, check, bet: seen by Bob
    score -1, 1 if opening is fold
    turn reply: Bob if opening is bet
      call: seen by Ann
    turn last: Ann
      show: seen by Bob
      muck if reply is not call: seen by Bob
    score 2, -2 if reply is call or last is muck
    score 0.5, 0
    """)
    == ["fold: -1 1", "check show: 0.5 0", "check muck: 2 -2", "bet call show: 2 -2"]
}

test "a game that can't be played through is refused" {
  start = "players Ann\nturn card: chance\n  low, high: seen by Ann\n"
  expect plays(start + "score 1 if card is low") fails Mistake {
    line: none,
    message: "no score applies when card is high",
  }

  expect plays(start + "turn bid: Ann\n  up if card is high: seen by Ann\nscore 1") fails Mistake {
    line: 4,
    message: "this turn offers no action when card is low",
  }

  expect plays(start + "  low: seen by nobody\nscore 1") fails Mistake {
    line: 4,
    message: `"low" is offered twice at the start`,
  }

  expect plays("players Ann\nscore 1") fails Mistake {
    line: none,
    message: "the game ends before anyone has a turn",
  }
}

test "a refusal doesn't pass one action off as two" {
  source = """
    players Ann
    turn bet: Ann
      red, black, "red or black": seen by nobody
    score 1 if bet is red or black
    """
  expect plays(source) fails Mistake {
    line: none,
    message: `no score applies when bet is "red or black"`,
  }
}

// All that means something in a game file, and some things that don't.
const name_pieces: List<Text> = [
  "if", "is", "not", "and", "or", "as", "seen by", "title", "turn", "score", "chance", ",", ":",
  "#", "bet", "é", " ", " ", " ", "\t",
]

fn odd_name(edit rng: random.Rng) -> Text {
  name = List.filled_by(1 + rng.below(5), _ => name_pieces[rng.below(name_pieces.size)]).join("")
  if name.is_blank() { "bet" } else { name }
}

test "a refusal's condition can be pasted in, and scores just the play that it names" (seed: Int) {
  var rng = random.new(seed)
  for _ in 0..20 {
    (turn, action) = (odd_name(edit rng), odd_name(edit rng))
    source = """
      players Ann
      turn "{turn}": Ann
        "{action}", other: seen by nobody
      turn last: chance
        "{action}": seen by nobody

      """
    message = plays(source).join("") catch mistake { mistake.message }
    condition = message.strip_prefix("no score applies when ") else panic("it said {message}")
    scored = plays("{source}score 1 if {condition}\nscore 0")
    expect scored.map(play => play.last_bytes(1)) == ["1", "0"]
  }
}

test "the tree has exactly the model's plays and scores" (seed: Int) {
  sample = model.sample(seed, :uneven)
  expect plays(sample.source()) == sample.plays.map(play => {
    "{play.actions.join(" ")}: {play.scores.map(model.score_text).join(" ")}"
  })
}

table words_for(flaw: model.Flaw) -> Str {
  :no_score        => "no score applies"
  :no_action       => "offers no action"
  :repeated_action => "is offered twice"
}

test "a careless game is refused exactly when the model finds a flaw, and for that" (seed: Int) {
  sample = model.sample(seed, :careless)
  _ = plays(sample.source()) catch mistake {
    expect sample.flaws.any(flaw => mistake.message.contains(words_for(flaw)))
    return
  }

  expect sample.flaws.is_empty()
}

test "the odds and the habits are the model's" (seed: Int) {
  sample = model.drawable(seed).with_odds(seed).with_habits(seed)
  for position in unfold(parse.game(sample.source())).positions {
    path = path_to(position)
    expect position.has_habit() == sample.has_habit_at(path)
    for branch in position.branches {
      expect sample.odds_of(path + [branch.action]) == (branch.odds_or_one(), position.total_odds())
    }
  }
}
