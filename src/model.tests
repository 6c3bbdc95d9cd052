// Random games, and a slow model of them that's written from the spec and calls none of the
// program. The model names a position by its path, which is the list of actions that lead to it.
import random

type Visibility = hidden | plain | disguised

data SampleAction { name: Text, visibility: List<Visibility> }

// A turn is known by its index in the steps.
data SampleTest { turn: Int, actions: List<Text>, is_negated: Bool }

// With no alternatives, a line has no `if`.
data SampleCondition { alternatives: List<List<SampleTest>> = [] }

// `mover` is none for chance.
data SampleTurn { mover: Int?, actions: List<SampleAction> }

// The model counts scores in millionths.
type StepKind = turn(SampleTurn) | score(List<Int>)

data SampleStep { kind: StepKind, condition: SampleCondition }

// `scores` is empty until the play has ended.
pub data Play { turns: List<Int>, actions: List<Text>, scores: List<Int> }

pub type Sample { player_count: Int, steps: List<SampleStep>, pub readonly plays: List<Play> }

const action_names: List<Text> = ["a", "b", "c"]

// Each player's scores are a few multiples of one of these, so that they often tie or nearly do.
const score_units = [1_000_000, 1_000_000, 250_000, 1]

// If `is_regular`, each player always has the same actions, so look-alike positions can't differ.
pub fn sample(seed: Int, is_regular: Bool = true, max_turns: Int = 5) -> Sample {
  var rng = random.new(seed)
  player_count = 1 + rng.below(3)
  usual_counts = List.filled_by(player_count, _ => 2 + rng.below(4) / 3)
  units = List.filled_by(player_count, _ => score_units[rng.below(score_units.size)])
  var sample = Sample { player_count, steps: [], plays: [] }
  for _ in 0..max_turns - rng.below(5) / 2 {
    var mover: Int? = if rng.chance(0.25) { none } else { rng.below(player_count) }
    var condition = SampleCondition {}
    if sample.turns().last() is some(last) {
      // A twin of the last turn, for the plays that skip it, makes enclosures that span turns.
      if sample.steps[last].condition.alternatives.first() is some(tests) and rng.chance(0.6) {
        opposite = SampleTest { ..tests[0], is_negated: not tests[0].is_negated }
        condition = SampleCondition { alternatives: [[opposite]] }
        mover = sample.turn(last).mover
      } else if rng.chance(0.45) {
        condition = sample.random_condition(edit rng)
      }
    }

    count = if is_regular and mover is some(who) { usual_counts[who] } else { 1 + rng.below(3) }
    actions = random_actions(edit rng, count, player_count)
    sample.steps.push(SampleStep { kind: :turn(SampleTurn { mover, actions }), condition })
    if sample.turns().size > 1 and rng.chance(0.2) {
      ending = sample.random_condition(edit rng)
      sample.steps.push(SampleStep {
        kind: :score(random_scores(edit rng, units)),
        condition: ending,
      })
    }
  }

  // Each play that's still going gets scores of its own, and the last of those needs no `if`.
  unfinished = all_plays(sample.steps).filter(play => play.scores.is_empty())
  bonus = rng.below(5)
  for index, play in unfinished {
    var scores = random_scores(edit rng, units)

    // A bonus for one action makes the others lose, or nearly lose, all through large enclosures.
    for at, turn in play.turns {
      if sample.turn(turn).mover is some(player) and play.actions[at] == action_names[1] {
        scores[player] += bonus * units[player]
      }
    }

    condition = if index == unfinished.size - 1 { SampleCondition {} } else { just_this(play) }
    sample.steps.push(SampleStep { kind: :score(scores), condition })
  }

  sample.plays = all_plays(sample.steps)
  sample
}

fn random_actions(edit rng: random.Rng, count: Int, player_count: Int) -> List<SampleAction> {
  var actions = List<SampleAction>(), visibility = List<Visibility>()
  for name in action_names[..count] {
    if actions.is_empty() or rng.chance(0.3) {
      visibility = List.filled_by(player_count, _ => Visibility.all[max(rng.below(4) - 1, 0)])
    }

    actions.push(SampleAction { name, visibility })
  }

  if rng.chance(0.5) { actions.reverse() }
  actions
}

fn random_scores(edit rng: random.Rng, units: [Int]) -> List<Int> {
  units.map(unit => (rng.below(5) - 2) * unit)
}

fn Sample.random_condition(self, edit rng: random.Rng) -> SampleCondition {
  turns = @turns()
  alternatives = List.filled_by(1 + rng.below(4) / 3, _ => {
    List.filled_by(1 + rng.below(4) / 3, _ => @random_test(edit rng, turns[rng.below(turns.size)]))
  })

  SampleCondition { alternatives }
}

fn Sample.random_test(self, edit rng: random.Rng, turn: Int) -> SampleTest {
  var names = @turn(turn).actions.map(action => action.name)
  rng.shuffle(edit names)
  names.truncate(if names.size > 2 { 1 + rng.below(2) } else { 1 })
  SampleTest { turn, actions: names, is_negated: rng.chance(0.3) }
}

fn just_this(play: Play) -> SampleCondition {
  tests = List.filled_by(play.turns.size, at => {
    SampleTest { turn: play.turns[at], actions: [play.actions[at]], is_negated: false }
  })

  SampleCondition { alternatives: [tests] }
}

fn Sample.turns(self) -> List<Int> {
  List.filled_by(@steps.size, step => step).filter(step => @steps[step].kind is :turn(_))
}

fn Sample.turn(self, step: Int) -> SampleTurn {
  :turn(turn) = @steps[step].kind else panic("step {step} is a turn")
  turn
}

fn SampleCondition.holds(self, play: Play) -> Bool {
  @alternatives.is_empty() or @alternatives.any(tests => tests.all(test => {
    // A turn that was skipped `is not` any action.
    at = play.turns.find(test.turn) else return test.is_negated
    if test.actions.has(play.actions[at]) { not test.is_negated } else { test.is_negated }
  }))
}

// Takes all the plays down the file together, a step at a time.
fn all_plays(steps: [SampleStep]) -> List<Play> {
  var plays: List<Play> = [Play { turns: [], actions: [], scores: [] }]
  for index, step in steps {
    for play in replace(edit plays, []) {
      if not play.scores.is_empty() or not step.condition.holds(play) {
        plays.push(play)
        continue
      }

      match step.kind {
        :score(scores) => plays.push(Play { ..play, scores })
        :turn(turn) => for action in turn.actions {
          plays.push(Play {
            ..play,
            turns: play.turns + [index],
            actions: play.actions + [action.name],
          })
        }
      }
    }
  }

  plays
}

pub fn Sample.source(self) -> Text {
  players = List.filled_by(@player_count, player => "P{player}")
  var source = "players {players.join(", ")}\n"
  for index, step in @steps {
    match step.kind {
      :score(scores) => {
        source.add("score {scores.map(score_text).join(", ")}{step.condition.source()}\n")
      }
      :turn(turn) => {
        mover = turn.mover.map(player => "P{player}") else "chance"
        source.add("turn t{index}: {mover}{step.condition.source()}\n")
        for action in turn.actions {
          source.add("  {action.name}: seen by {witnesses(turn, action)}\n")
        }
      }
    }
  }

  source
}

fn witnesses(turn: SampleTurn, action: SampleAction) -> Text {
  var witnesses = List<Text>()
  for player, visibility in action.visibility {
    if turn.mover == player or visibility == :hidden { continue }
    witnesses.push(if visibility == :plain { "P{player}" } else { "P{player} as a" })
  }

  if witnesses.is_empty() { "nobody" } else { witnesses.join(", ") }
}

fn SampleCondition.source(self) -> Text {
  if @alternatives.is_empty() { return "" }
  " if " + @alternatives.map(tests => tests.map(test => test.source()).join(" and ")).join(" or ")
}

fn SampleTest.source(self) -> Text {
  "t{@turn} {if @is_negated { "is not" } else { "is" }} {@actions.join(" or ")}"
}

// Writes millionths as a designer would, as in "-0.25".
pub fn score_text(score: Int) -> Text {
  var digits = "{score.abs() / 1_000_000}.{(score.abs() % 1_000_000).zero_pad(6)}"
  while digits.ends_with("0") { _ = digits.pop() }
  "{if score < 0 { "-" } else { "" }}{digits.trim_suffix(".")}"
}

expect [10_000_000, 0, -250_000, 1].map(score_text) == ["10", "0", "-0.25", "0.000001"]

fn Sample.plays_through(self, path: [Text]) -> List<Play> {
  @plays.filter(play => play.actions.first_items(path.size) == path)
}

// The player who chooses at this position, or none for chance.
pub fn Sample.chooser(self, path: [Text]) -> Int? {
  @turn(@plays_through(path)[0].turns[path.size]).mover
}

pub fn Sample.actions_at(self, path: [Text]) -> Set<Text> {
  Set.of(@plays_through(path).map(play => play.actions[path.size]))
}

// The chooser and all that they have seen, as text. It's none where chance moves.
pub fn Sample.knowledge(self, path: [Text]) -> Text? {
  player = try @chooser(path)
  play = @plays_through(path)[0]
  var knowledge = "{player} saw"
  for at, name in path {
    turn = @turn(play.turns[at])
    action = turn.actions.first_where(action => action.name == name) else panic("it was played")
    visibility = if turn.mover == player { Visibility.plain } else { action.visibility[player] }
    match visibility {
      :hidden => {}
      :plain => knowledge.add(" {turn.mover else -1}:{name}")
      :disguised => knowledge.add(" {turn.mover else -1}:a")
    }
  }

  knowledge
}

// Every position, grouped by what its chooser knows.
pub fn Sample.look_alikes(self) -> Map<Text, List<List<Text>>> {
  var groups = Map<Text, List<List<Text>>>()
  for play in @plays {
    for size in 0..play.actions.size {
      path = copy play.actions[..size]
      if @knowledge(path) is some(known) { groups.get_or_insert(known, []).push_unique(path) }
    }
  }

  groups
}

// Whether every play after `action` scores less for the chooser than every play after
// `alternative`, from each position that looks like this one.
pub fn Sample.loses_to(self, path: [Text], action: Text, alternative: Text) -> Bool {
  player = @chooser(path) else return false
  known = @knowledge(path) else return false
  @look_alikes()[known].all(position => {
    @plays_through(position + [action]).all(play => {
      @plays_through(position + [alternative])
        .all(other => play.scores[player] < other.scores[player])
    })
  })
}

pub fn Sample.is_dimmed(self, path: [Text], action: Text) -> Bool {
  @actions_at(path).any(alternative => @loses_to(path, action, alternative))
}
