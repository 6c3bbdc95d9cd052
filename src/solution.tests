import ./helpers { analyze, path_to }
import ./model { Sample }
import ./ratio { Ratio }
import ./stakes { Shares, Stakes }

const kuhn: [u8] = embed "../examples/kuhn.game"

fn solve(source: Str) -> Solution { Solution.new(Analysis.new(source, effort: 0)) }

// Expects each position's shares to add up to 1, to match its look-alikes', and to follow the
// model's habit, or else leave out the actions that the model dims.
fn checked_shares(sample: Sample) -> Shares {
  analysis = analyze(sample.source())
  solution = Solution.new(analysis)
  var shares: Shares = Map()
  for position, enclosure in analysis.enclosure_of {
    path = path_to(analysis.tree.positions[position])
    known = sample.knowledge(path) else panic("a player chooses here")
    var total = Ratio.of(0)
    for action in sample.actions_at(path) {
      share = solution.plan[enclosure].share(action)
      expect shares.get_or_insert((known, action), share) == share
      expect not share.numerator.negative
      if sample.has_habit_at(path) {
        (odds, available) = sample.odds_of(path + [action])
        expect share == Ratio.of(odds, available)
      } else if sample.is_dimmed(path, action) {
        expect share.is_zero()
      }

      total = total.add(share)
    }

    expect total == Ratio.of(1)
  }

  shares
}

test "no way of playing beats the plan, for either player" {
  set_time_limit(120s)
  var tried = 0, mixed = 0
  for seed in 0..600 {
    sample = model.duel(seed, max_turns: 4)
    shares = checked_shares(sample)
    stakes = Stakes.of(sample, shares) else continue
    for player in 0..2 { expect stakes.best(player) == stakes.expected(player) }
    tried += 1
    if shares.any((_, share) => share.denominator.to_int() != 1) { mixed += 1 }
  }

  expect tried >= 400 and mixed >= 50
}

// These are too large for the model to try, but Solution.new panics if its plan isn't stable.
test "larger games get stable plans, which give dimmed actions nothing" (seed: Int) {
  _ = checked_shares(model.duel(seed))
}

test "with habits, no way of making the free choices beats the plan" {
  set_time_limit(120s)
  var tried = 0, mixed = 0, mistaken = 0
  for seed in 0..600 {
    sample = model.duel(seed, max_turns: 4).with_solvable_habits(seed)
    shares = checked_shares(sample)
    stakes = Stakes.of(sample, shares) else continue
    for player in 0..2 { expect stakes.best(player) == stakes.expected(player) }

    paths = sample.look_alikes.values().map(group => group[0])
    habitual = paths.filter(path => sample.has_habit_at(path))
    if habitual.is_empty() { continue }
    tried += 1
    mixes_freely = shares.any(((known, _), share) => {
      share.denominator.to_int() != 1 and not habitual.has(sample.look_alikes[known][0])
    })

    if mixes_freely { mixed += 1 }
    if habitual.any(path => sample.actions_at(path).any(action => sample.is_dimmed(path, action))) {
      mistaken += 1
    }
  }

  expect tried >= 400 and mixed >= 30 and mistaken >= 100
}

test "larger games get stable plans, which follow their habits" (seed: Int) {
  _ = checked_shares(model.duel(seed).with_solvable_habits(seed))
}

// Returns what each player can expect from this position on. Expects each free choice from here on
// to go wholly to the first of the actions that are best for its chooser.
fn checked_prospects(sample: Sample, shares: Shares, path: [Text]) -> List<Ratio> {
  if sample.plays.first_where(play => play.actions == path) is some(play) {
    return play.scores.map(score => Ratio.of(score))
  }

  actions = sample.actions_at(path).keys()
  after = actions.map(action => checked_prospects(sample, shares, path + [action]))
  if sample.chooser(path) is some(player) and not sample.has_habit_at(path) {
    own = after.map(scores => scores[player])
    best = own.find_where(score => own.all(other => other.max(score) == score))
      else panic("some action is best")
    known = sample.knowledge(path) else panic("a player chooses here")
    expect shares[(known, actions[best])] == Ratio.of(1)
    return after[best]
  }

  var average = List.filled(2, Ratio.of(0))
  for at, action in actions {
    (odds, total) = sample.odds_of(path + [action])
    for player, edit sum in average { sum = sum.add(after[at][player].mul(Ratio.of(odds, total))) }
  }

  average
}

test "with nothing hidden, the plan is the best play from every position" (seed: Int) {
  set_time_limit(120s)
  open = model.duel(seed, max_turns: 5).in_the_open()
  for sample in [open, open.with_solvable_habits(seed)] {
    _ = checked_prospects(sample, checked_shares(sample), [])
  }
}

test "with hidden moves but no look-alikes, the plan is the best play from every position" {
  set_time_limit(120s)
  samples = List
    .filled_by(300, seed => model.duel(seed, max_turns: 3))
    .filter(sample => sample.look_alikes.all((_, group) => group.size == 1))
  for sample in samples { _ = checked_prospects(sample, checked_shares(sample), []) }
  expect samples.count(sample => sample.look_alikes.size > 1) >= 15
}

test "Kuhn poker is worth its known eighteenth" {
  expect solve(kuhn.utf8_lossy()).appraisal.expected == [Ratio.of(-1, 18), Ratio.of(1, 18)]
}

test "a game in which neither player chooses has an empty plan" {
  solution = solve(
    "players A, B\nturn t: chance\n  x, y: seen by A: odds 1, 2\nscore 3, 1 if t is x\nscore 0, 1"
  )
  expect solution.plan.is_empty() and solution.appraisal.expected == [Ratio.of(1), Ratio.of(1)]
}

test "only a game of two players can be solved" {
  (players, scores, count) = each(("A", "0", 1), ("A, B, C", "0, 0, 0", 3))
  expect solve("players {players}\nturn t: A\n  x: seen by nobody\nscore {scores}") fails Mistake {
    line: none,
    message: "only a game of two players can be solved, and this one has {count}",
  }
}
