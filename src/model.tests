// Random games, and a slow model of them that's written from the spec and calls none of the
// program. The model names a position by its path, which is the list of actions that lead to it.
import random

// In a regular game, each player always has the same actions, so look-alike positions can't differ.
// In an uneven one they can, and a careless one may not even be playable. A tangled game is
// regular, but most of its turns are secret and are often skipped, so its enclosures span turns.
pub type Style = regular | uneven | careless | tangled

fn Style.is_regular(self) -> Bool { self is :regular | :tangled }

pub type Flaw = no_score | no_action | repeated_action

pub type Look = hidden | plain | disguised(Text)

// One indented line. It has a look for each player, and `witnesses` is one way to write those.
// It has odds for each name, or for none.
data SampleOffer {
  names: List<Text>,
  odds: List<Int> = [],
  condition: SampleCondition,
  looks: List<Look>,
  witnesses: Text,
}

// A turn is known by its index in the steps.
data SampleTest { turn: Int, actions: List<Text>, is_negated: Bool }

// With no alternatives, a line has no `if`.
data SampleCondition { alternatives: List<List<SampleTest>> = [] }

// `mover` is none for chance.
data SampleTurn { mover: Int?, names: List<Text>, offers: List<SampleOffer> }

// The model counts scores in millionths.
type StepKind = turn(SampleTurn) | score(List<Int>)

data SampleStep { kind: StepKind, condition: SampleCondition }

// `scores` is empty until the play has ended. `odds` has each action's, and the total of those that
// were available. `by_habit` says whether a player took it out of habit.
pub data Play {
  turns: List<Int> = [],
  actions: List<Text> = [],
  looks: List<List<Look>> = [],
  odds: List<(Int, Int)> = [],
  by_habit: List<Bool> = [],
  scores: List<Int> = [],
}

pub type Sample {
  pub readonly player_count: Int,
  steps: List<SampleStep> = [],
  pub readonly plays: List<Play> = [],
  pub readonly flaws: Set<Flaw> = Set(),
  reached: Set<Int> = Set(),  // the steps that apply in some play
  plays_by_path: Map<List<Text>, List<Int>> = Map(),

  // Every position, grouped by what its chooser knows.
  pub readonly look_alikes: Map<Text, List<List<Text>>> = Map(),
}

const action_names: List<Text> = ["bet", "all in", "double or nothing"]

// A disguise can pass for a real action.
const disguises: List<Text> = ["bet", "all in", "a card"]

// Each player's scores are a few multiples of one of these, so that they often tie or nearly do.
const score_units = [1_000_000, 1_000_000, 250_000, 1]

// Some of these make percentages that end in a half, such as 1 in 16.
const some_odds = [1, 1, 2, 3, 15, 999_983, 1_000_000]

// A game that isn't refused. Nearly half of them are uneven.
pub fn drawable(seed: Int) -> Sample {
  uneven = sample(seed, :uneven)
  if seed % 2 != 0 and uneven.is_consistent() { uneven } else { sample(seed) }
}

// A game of two players with odds, which isn't refused. Half of them are standoffs.
pub fn duel(seed: Int, max_turns: Int = 6) -> Sample {
  if seed % 2 == 0 { return standoff(seed, max_turns).with_odds(seed) }
  uneven = sample(seed, :uneven, max_turns, players: 2)
  duel = if uneven.is_consistent() { uneven } else { sample(seed, :regular, max_turns, players: 2) }
  duel.with_odds(seed)
}

// The players take turns, often in secret, and one's gain is the other's loss, or nearly. So they
// often have to mix their actions, as they seldom do in the other games.
fn standoff(seed: Int, max_turns: Int) -> Sample {
  var rng = random.new(seed), sample = Sample { player_count: 2 }
  wider = 2 + rng.below(2)
  for index in 0..max_turns - rng.below(2) {
    mover: Int? = if rng.chance(0.2) { none } else { index % 2 }
    count = if mover == 1 { wider } else { 2 }
    turn =
      sample.random_turn(edit rng, mover, count, if rng.chance(0.7) { :tangled } else { :regular })
    sample.steps.push(SampleStep { kind: :turn(turn), condition: SampleCondition {} })
  }

  sample.play_all()
  slack = 1 + 2 * rng.below(2)
  for play in sample.plays {
    score = rng.below(9) - 4
    scores = [score, rng.below(slack) - score].map(whole => whole * 1_000_000)
    sample.steps.push(SampleStep { kind: :score(scores), condition: just_this(play) })
  }

  sample.play_all()
  sample.index_positions()
  sample
}

pub fn sample(
  seed: Int,
  style: Style = :regular,
  max_turns: Int = 6,
  players: Int? = none,
) -> Sample {
  var rng = random.new(seed)
  player_count = players else (1 + rng.below(3))
  usual_counts = List.filled_by(player_count, _ => 2 + rng.below(4) / 3)
  units = List.filled_by(player_count, _ => score_units[rng.below(score_units.size)])
  var sample = Sample { player_count }
  for _ in 0..max_turns - rng.below(5) / 2 {
    var mover: Int? = if rng.chance(0.25) { none } else { rng.below(player_count) }
    var condition = SampleCondition {}
    if sample.turns().last() is some(last) {
      // A twin of the last turn, for the plays that skip it, makes enclosures that span turns.
      if sample.steps[last].condition.alternatives.first() is some(tests) and rng.chance(0.6) {
        condition = tests[0].opposite().alone()
        mover = sample.turn(last).mover
      } else if style == :tangled or rng.chance(0.45) {
        condition = sample.random_condition(edit rng)
      }
    }

    count = if style.is_regular() and mover is some(who) {
      usual_counts[who]
    } else {
      1 + rng.below(3)
    }

    turn = sample.random_turn(edit rng, mover, count, style)
    sample.steps.push(SampleStep { kind: :turn(turn), condition })
    if sample.turns().size > 1 and rng.chance(0.2) {
      ending = sample.random_condition(edit rng)
      sample.steps.push(SampleStep {
        kind: :score(random_scores(edit rng, units)),
        condition: ending,
      })
    }
  }

  // Each play that's still going gets scores of its own, and the last of those needs no `if`.
  sample.play_all()
  unfinished = sample.plays.filter(play => play.scores.is_empty())
  bonus = rng.below(5)
  for index, play in unfinished {
    if style == :careless and index == unfinished.size - 1 and rng.chance(0.2) { break }
    var scores = random_scores(edit rng, units)

    // A bonus for one action makes the others lose, or nearly lose, all through large enclosures.
    for at, turn in play.turns {
      if sample.turn(turn).mover is some(player) and play.actions[at] == action_names[1] {
        scores[player] += bonus * units[player]
      }
    }

    condition = if index == unfinished.size - 1 { SampleCondition {} } else { just_this(play) }
    sample.steps.push(SampleStep { kind: :score(scores), condition })
  }

  sample.play_all()
  sample.index_positions()
  sample
}

// The same game, with odds on about half of chance's lines.
pub fn Sample.with_odds(self, seed: Int) -> Sample { @add_odds(seed, 0.5, to_players: false) }

// The same game, with odds on some of the players' lines. Look-alikes may get different habits.
pub fn Sample.with_habits(self, seed: Int) -> Sample { @add_odds(~seed, 0.3, to_players: true) }

fn Sample.add_odds(self, seed: Int, how_often: F64, to_players: Bool) -> Sample {
  var rng = random.new(seed), steps = @steps
  for edit step in steps {
    if edit step.kind is :turn(turn) and (turn.mover is not none) == to_players {
      for edit offer in turn.offers {
        if rng.chance(how_often) {
          offer.odds = offer.names.map(_ => some_odds[rng.below(some_odds.size)])
        }
      }
    }
  }

  var sample = Sample { ..self, steps }
  sample.play_all()
  sample
}

// The same game, with habits in about a third of its groups of look-alikes. Each of a player's
// lines is written again for each position that has it, so one turn can mix habits and free
// choices.
pub fn Sample.with_solvable_habits(self, seed: Int) -> Sample {
  var rng = random.new(~seed), copies = Map<(Int, Int), List<SampleOffer>>()  // by step and line
  for _, group in @look_alikes {
    is_habit = rng.chance(0.35)
    odds_of =
      Map.of(@actions_at(group[0]).keys(), name => (name, some_odds[rng.below(some_odds.size)]))
    for path in group {
      past = Play { turns: copy @first_play_through(path).turns[..path.size], actions: path }
      for line, offer in @turn(@step_at(path)).offers {
        if not offer.condition.holds(past) { continue }
        copies.get_or_insert((@step_at(path), line), []).push(SampleOffer {
          ..offer,
          condition: if path.is_empty() { offer.condition } else { just_this(past) },
          odds: if is_habit { offer.names.map(name => odds_of[name]) } else { [] },
        })
      }
    }
  }

  var steps = @steps
  for index, edit step in steps {
    if edit step.kind is :turn(turn) {
      for line, offer in replace(edit turn.offers, []) {
        turn.offers.append(copies.get((index, line)) else [offer])
      }
    }
  }

  var sample = Sample { ..self, steps }
  sample.play_all()
  sample
}

// The same game, with every action seen by everyone.
pub fn Sample.in_the_open(self) -> Sample {
  var steps = @steps
  for edit step in steps {
    if edit step.kind is :turn(turn) {
      for edit offer in turn.offers {
        offer.looks = List.filled(@player_count, Look.plain)
        offer.witnesses = "everyone"
      }
    }
  }

  var sample = Sample { player_count: @player_count, steps }
  sample.play_all()
  sample.index_positions()
  sample
}

fn Sample.random_turn(
  self,
  edit rng: random.Rng,
  mover: Int?,
  count: Int,
  style: Style,
) -> SampleTurn {
  var names = copy action_names[..count], offers = List<SampleOffer>()
  if rng.chance(0.5) { names.reverse() }

  var start = 0
  while start < count {
    end = if rng.chance(0.6) { count } else { start + 1 }
    var conditions: List<SampleCondition> = [SampleCondition {}]
    if not @steps.is_empty() and rng.chance(0.3) {
      // Listing the actions twice changes who sees them. They may also be missing from some plays.
      test = @random_test(edit rng)
      conditions = [test.alone(), test.opposite().alone()]
      if style == :careless and rng.chance(0.5) {
        conditions[1] = @random_condition(edit rng)
      } else if start > 0 and (not style.is_regular() or mover is none) and rng.chance(0.7) {
        conditions = [@random_condition(edit rng)]
      }
    }

    for condition in conditions {
      looks = List.filled_by(@player_count, player => {
        if mover == player { Look.plain } else { random_look(edit rng, style) }
      })

      witnesses = random_wording(edit rng, mover, looks)
      offers.push(SampleOffer { names: copy names[start..end], condition, looks, witnesses })
    }

    start = end
  }

  SampleTurn { mover, names, offers }
}

fn random_look(edit rng: random.Rng, style: Style) -> Look {
  if style == :tangled and rng.chance(0.9) { return :hidden }
  match rng.below(5) {
    0 | 1 => :hidden
    2 => :plain
    else => :disguised(disguises[rng.below(disguises.size)])
  }
}

// A named player overrides `everyone`, in any order, and the mover may be named or not.
fn random_wording(edit rng: random.Rng, mover: Int?, looks: [Look]) -> Text {
  var witnesses = List<Text>(), usual = Look.hidden
  if not looks.has(:hidden) and rng.chance(0.6) {
    usual = looks[rng.below(looks.size)]
    witnesses.push(witness("everyone", usual))
  }

  for player, look in looks {
    is_implied = look == usual or mover == player
    if look != :hidden and (not is_implied or rng.chance(0.2)) {
      witnesses.push(witness("P{player}", look))
    }
  }

  rng.shuffle(edit witnesses)
  if witnesses.is_empty() { "nobody" } else { witnesses.join(", ") }
}

fn witness(who: Str, look: Look) -> Text {
  if look is :disguised(disguise) { "{who} as {disguise}" } else { who }
}

fn random_scores(edit rng: random.Rng, units: [Int]) -> List<Int> {
  units.map(unit => (rng.below(5) - 2) * unit)
}

fn Sample.random_condition(self, edit rng: random.Rng) -> SampleCondition {
  alternatives = List.filled_by(1 + rng.below(4) / 3, _ => {
    List.filled_by(1 + rng.below(4) / 3, _ => @random_test(edit rng))
  })

  SampleCondition { alternatives }
}

fn Sample.random_test(self, edit rng: random.Rng) -> SampleTest {
  turn = rng.choice(@turns()) else panic("a game starts with a turn")
  var names = @turn(turn).names
  rng.shuffle(edit names)
  names.truncate(if names.size > 2 { 1 + rng.below(2) } else { 1 })
  SampleTest { turn, actions: names, is_negated: rng.chance(0.3) }
}

fn SampleTest.opposite(self) -> SampleTest { SampleTest { ..self, is_negated: not @is_negated } }

fn SampleTest.alone(self) -> SampleCondition { SampleCondition { alternatives: [[self]] } }

fn just_this(play: Play) -> SampleCondition {
  tests = List.filled_by(play.turns.size, at => {
    SampleTest { turn: play.turns[at], actions: [play.actions[at]], is_negated: false }
  })

  SampleCondition { alternatives: [tests] }
}

fn Sample.turns(self) -> List<Int> {
  List.filled_by(@steps.size, step => step).filter(step => @steps[step].kind is :turn(_))
}

fn Sample.turn(self, step: Int) -> SampleTurn {
  :turn(turn) = @steps[step].kind else panic("step {step} is a turn")
  turn
}

fn SampleCondition.holds(self, play: Play) -> Bool {
  @alternatives.is_empty() or @alternatives.any(tests => tests.all(test => {
    // A turn that was skipped `is not` any action.
    at = play.turns.find(test.turn) else return test.is_negated
    if test.actions.has(play.actions[at]) { not test.is_negated } else { test.is_negated }
  }))
}

// Takes all the plays down the file together, a step at a time.
fn Sample.play_all(edit self) {
  var plays: List<Play> = [Play {}], flaws = Set<Flaw>(), reached = Set<Int>()
  for index, step in @steps {
    for play in replace(edit plays, []) {
      if not play.scores.is_empty() or not step.condition.holds(play) {
        plays.push(play)
        continue
      }

      reached.add(index)
      match step.kind {
        :score(scores) => plays.push(Play { ..play, scores })
        :turn(turn) => {
          offers = turn.offers.filter(offer => offer.condition.holds(play))
          names = offers.flat_map(offer => offer.names)
          if names.is_empty() { flaws.add(:no_action) }
          if Set.of(names).size < names.size { flaws.add(:repeated_action) }
          total = offers.sum(offer => if offer.odds.is_empty() {
            offer.names.size
          } else {
            offer.odds.sum()
          })

          is_habit = turn.mover is not none and offers.any(offer => not offer.odds.is_empty())
          for offer in offers {
            for at, name in offer.names {
              plays.push(Play {
                turns: play.turns + [index],
                actions: play.actions + [name],
                looks: play.looks + [offer.looks],
                odds: play.odds + [(offer.odds.get(at) else 1, total)],
                by_habit: play.by_habit + [is_habit],
              })
            }
          }
        }
      }
    }
  }

  if plays.any(play => play.scores.is_empty()) { flaws.add(:no_score) }
  self = Sample { ..self, plays, flaws, reached }
}

pub fn Sample.source(self) -> Text {
  players = List.filled_by(@player_count, player => "P{player}")
  var source = "players {players.join(", ")}\n"
  for index, step in @steps {
    match step.kind {
      :score(scores) => {
        source.add("score {scores.map(score_text).join(", ")}{step.condition.source()}\n")
      }
      :turn(turn) => {
        source.add("turn t{index}: {name_of(turn.mover)}{step.condition.source()}\n")
        for offer in turn.offers {
          names = offer.names.map(quoted).join(", ")
          odds = if offer.odds.is_empty() {
            ""
          } else {
            ": odds {offer.odds.map(n => "{n}").join(", ")}"
          }

          source.add("  {names}{offer.condition.source()}: seen by {offer.witnesses}{odds}\n")
        }
      }
    }
  }

  source
}

pub fn name_of(mover: Int?) -> Text { mover.map(player => "P{player}") else "chance" }

fn quoted(name: Text) -> Text {
  if name.contains(" or ") { "\"{name}\"" } else { name }
}

// The lines of the source whose turns and scores apply in no play.
pub fn Sample.unreached_lines(self) -> List<Int> {
  var lines = List<Int>(), line = 2
  for index, step in @steps {
    if not @reached.has(index) { lines.push(line) }
    line += if step.kind is :turn(turn) { 1 + turn.offers.size } else { 1 }
  }

  lines
}

fn SampleCondition.source(self) -> Text {
  if @alternatives.is_empty() { return "" }
  " if " + @alternatives.map(tests => tests.map(test => test.source()).join(" and ")).join(" or ")
}

fn SampleTest.source(self) -> Text {
  "t{@turn} {if @is_negated { "is not" } else { "is" }} {@actions.map(quoted).join(" or ")}"
}

// Writes millionths as a designer would, as in "-0.25".
pub fn score_text(score: Int) -> Text {
  var digits = "{score.abs() / 1_000_000}.{(score.abs() % 1_000_000).zero_pad(6)}"
  while digits.ends_with("0") { _ = digits.pop() }
  "{if score < 0 { "-" } else { "" }}{digits.trim_suffix(".")}"
}

expect [10_000_000, 0, -250_000, 1].map(score_text) == ["10", "0", "-0.25", "0.000001"]

fn Sample.index_positions(edit self) {
  for index, play in @plays {
    for size in 0..=play.actions.size {
      @plays_by_path.get_or_insert(copy play.actions[..size], []).push(index)
    }
  }

  for path in @plays_by_path.keys() {
    if @first_play_through(path).actions == path { continue }
    if @knowledge(path) is some(known) { @look_alikes.get_or_insert(known, []).push(path) }
  }
}

fn Sample.plays_through(self, path: [Text]) -> List<Play> {
  @plays_by_path[path].map(index => @plays[index])
}

fn Sample.first_play_through(self, path: [Text]) -> read Play { @plays[@plays_by_path[path][0]] }

// The player who chooses at this position, or none for chance.
pub fn Sample.chooser(self, path: [Text]) -> Int? { @turn(@step_at(path)).mover }

// The position's turn is called "t" and this number.
pub fn Sample.step_at(self, path: [Text]) -> Int { @first_play_through(path).turns[path.size] }

// The odds of the path's last action, and the total of those that were available with it.
pub fn Sample.odds_of(self, path: [Text]) -> (Int, Int) {
  @first_play_through(path).odds[path.size - 1]
}

// Whether any line of this position's turn has odds.
pub fn Sample.has_odds_at(self, path: [Text]) -> Bool {
  @turn(@step_at(path)).offers.any(offer => not offer.odds.is_empty())
}

// Whether a player chooses here, and an available action has odds written.
pub fn Sample.has_habit_at(self, path: [Text]) -> Bool {
  @first_play_through(path).by_habit[path.size]
}

// In the order that they're written.
pub fn Sample.actions_at(self, path: [Text]) -> Set<Text> {
  Set.of(@plays_through(path).map(play => play.actions[path.size]))
}

// The chooser and all that they have seen, in the words of the key. It's none where chance moves.
pub fn Sample.knowledge(self, path: [Text]) -> Text? {
  player = try @chooser(path)
  play = @first_play_through(path)
  var seen = List<Text>()
  for at, name in path {
    mover = name_of(@turn(play.turns[at]).mover)
    match play.looks[at][player] {
      :hidden => {}
      :plain => seen.push("{name} ({mover})")
      :disguised(disguise) => seen.push("{disguise} ({mover})")
    }
  }

  "P{player} has seen {if seen.is_empty() { "nothing" } else { seen.join(", then ") }}"
}

// Whether the positions that look alike offer the same actions.
pub fn Sample.is_consistent(self) -> Bool {
  @look_alikes.all((_, group) => group.all(path => @actions_at(path) == @actions_at(group[0])))
}

// Each action's share, as a fraction in lowest terms. It's empty where there's no habit.
pub fn Sample.habit_at(self, path: [Text]) -> Map<Text, (Int, Int)> {
  if not @has_habit_at(path) { return Map() }
  Map.of(@actions_at(path).keys(), action => {
    (odds, total) = @odds_of(path + [action])
    (action, (odds / odds.gcd(total), total / odds.gcd(total)))
  })
}

// Whether the positions that look alike have the same habit, or all have none.
pub fn Sample.habits_agree(self) -> Bool {
  @look_alikes.all((_, group) => group.all(path => @habit_at(path) == @habit_at(group[0])))
}

// Whether every play after `action` scores less for the chooser than every play after
// `alternative`, from each position that looks like this one.
pub fn Sample.loses_to(self, path: [Text], action: Text, alternative: Text) -> Bool {
  player = @chooser(path) else return false
  known = @knowledge(path) else return false
  @look_alikes[known].all(position => {
    others = @plays_through(position + [alternative])
    @plays_through(position + [action])
      .all(play => others.all(other => play.scores[player] < other.scores[player]))
  })
}

pub fn Sample.is_dimmed(self, path: [Text], action: Text) -> Bool {
  @actions_at(path).any(alternative => @loses_to(path, action, alternative))
}

// The first alternative that beats the action, as they're written at the first look-alike position.
pub fn Sample.first_better(self, path: [Text], action: Text) -> Text? {
  first = @look_alikes[try @knowledge(path)][0]
  @actions_at(first).keys().first_where(alternative => @loses_to(path, action, alternative))
}
