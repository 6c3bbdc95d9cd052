import ./drawing { read_svg }
import ./helpers { analyze, rare_bluff }
import ./model
import ./picture

fn report_on(source: Str) -> Text {
  analysis = analyze(source)
  write(analysis, Solution.new(analysis))
}

test "with a rare high card, Ann bluffs one time in nine" {
  source = rare_bluff()
  expect report_on(source) == """
    Ann expects -0.333
    Bob expects 0.333
    1. Ann has seen high (chance)
      bet: 100.0%, worth 1.667
      fold: 0.0%, worth -1.000
    2. Ann has seen low (chance)
      bet: 11.1%, worth -1.000
      fold: 88.9%, worth -1.000
    3. Bob has seen bet (Ann)
      call: 66.7%, worth -1.000
      fold: 33.3%, worth -1.000

    """
}

test "odds are out of what's left in the deck, and enclosures are numbered as in the key" {
  source = """
    players Ann, Bob
    turn hers: chance
      K: seen by Ann
      Q, J: seen by Ann: odds 2, 3
    turn his: chance
      K if hers is not K: seen by Bob
      Q, J if hers is K: seen by Bob: odds 2, 3
      Q, J if hers is Q: seen by Bob: odds 1, 3
      Q, J if hers is J: seen by Bob: odds 2, 2
    turn opening: Ann
      bet, check: seen by Bob
    turn reply: Bob if opening is bet
      call, fold: seen by Ann
    score 1, -1 if reply is fold
    score 0, 0 if hers is Q and his is Q or hers is J and his is J
    score 4, -4 if reply is call and hers is K or reply is call and his is J
    score -4, 4 if reply is call
    score 1, -1 if hers is K or his is J
    score -1, 1

    """
  expect report_on(source) == """
    Ann expects 0.060
    Bob expects -0.060
    1. Ann has seen K (chance)
      bet: 100.0%, worth 1.360
      check: 0.0%, worth 1.000
    2. Ann has seen Q (chance)
      bet: 0.0%, worth -0.060
      check: 100.0%, worth 0.400
    3. Ann has seen J (chance)
      bet: 20.0%, worth -0.600
      check: 80.0%, worth -0.600
    4. Bob has seen Q (chance), then bet (Ann)
      call: 30.0%, worth -1.000
      fold: 70.0%, worth -1.000
    5. Bob has seen J (chance), then bet (Ann)
      call: 0.0%, worth -2.857
      fold: 100.0%, worth -1.000
    6. Bob has seen K (chance), then bet (Ann)
      call: 100.0%, worth 4.000
      fold: 0.0%, worth -1.000

    """
}

test "a worth counts on the chooser's best play later" {
  source = """
    players Ann, Bob
    turn coin: chance
      heads, tails: seen by nobody
    turn offer: Ann
      settle, peek: seen by Bob
    score 5, 5 if offer is settle
    turn glimpse: chance
      shiny, dull if coin is heads: seen by Ann: odds 3, 1
      shiny, dull if coin is tails: seen by Ann
    turn guess: Ann
      heads, tails: seen by Bob
    score 9, 1 if coin is heads and guess is heads or coin is tails and guess is tails
    score 0, 10

    """
  expect report_on(source) == """
    Ann expects 5.625
    Bob expects 4.375
    1. Ann has seen nothing
      settle: 0.0%, worth 5.000
      peek: 100.0%, worth 5.625
    2. Ann has seen peek (Ann), then dull (chance)
      heads: 0.0%, worth 3.000
      tails: 100.0%, worth 6.000
    3. Ann has seen peek (Ann), then shiny (chance)
      heads: 100.0%, worth 5.400
      tails: 0.0%, worth 3.600

    """
}

test "scores that don't cancel out get a caution, and halves are rounded up" {
  source = """
    players Smuggler, Sheriff
    turn cargo: Smuggler
      apples, silk: seen by nobody
    turn gate: Sheriff
      wave through, inspect: seen by everyone
    score 4, -1 if gate is inspect and cargo is apples
    score -3, 15 if gate is inspect
    score 2, 0 if cargo is apples
    score 6, 0

    """
  expect report_on(source) == """
    Smuggler expects 2.727
    Sheriff expects 0.000
    Other plans may be stable too
    1. Smuggler has seen nothing
      apples: 93.8%, worth 2.727
      silk: 6.3%, worth 2.727
    2. Sheriff has seen nothing
      wave through: 63.6%, worth 0.000
      inspect: 36.4%, worth 0.000

    """
}

test "an enclosure that isn't reached has shares, but no worths" {
  source = """
    players Ann, Bob
    turn move: Ann
      stay home, raid, invade: seen by Bob
    score 0, 4 if move is stay home
    turn answer: Bob
      burn it all, pay: seen by Ann
    score -3, -3 if answer is burn it all
    score 2, 1.0005 if move is raid
    score -0.0004, 0

    """
  expect report_on(source) == """
    Ann expects 2.000
    Bob expects 1.001
    Other plans may be stable too
    1. Ann has seen nothing
      stay home: 0.0%, worth 0.000
      raid: 100.0%, worth 2.000
      invade: 0.0%, worth 0.000
    2. Bob has seen raid (Ann)
      burn it all: 0.0%, worth -3.000
      pay: 100.0%, worth 1.001
    3. Bob has seen invade (Ann) (not reached)
      burn it all: 0.0%
      pay: 100.0%

    """
}

test "the headings are the picture's key, and the actions are in written order" (seed: Int) {
  expect_headings_and_actions(model.duel(seed, max_turns: 5))
}

test "just the headings where there's a habit say so" (seed: Int) {
  expect_headings_and_actions(model.duel(seed, max_turns: 5).with_solvable_habits(seed))
}

fn expect_headings_and_actions(sample: model.Sample) {
  analysis = analyze(sample.source())
  drawing = read_svg(picture.draw(analysis))
  var entries = List<(Int, List<Text>)>()
  for _, group in sample.look_alikes {
    (number, text) = drawing.key_at(drawing.positions[group[0]]) else panic("it's in the key")
    actions = sample.actions_at(group[0]).map(action => "  {action}")
    heading = "{number}. {text}{if sample.has_habit_at(group[0]) { " (habit)" } else { "" }}"
    entries.push((number.to_int() else panic("it's a number"), [heading] + actions))
  }

  totals = Set.of(sample.plays.map(play => play.scores.sum()))
  caution: List<Text> = if totals.size > 1 { ["Other plans may be stable too"] } else { [] }
  report = write(analysis, Solution.new(analysis))
  expect report.lines()[2..].map(line => copy line.trim_suffix(" (not reached)").cut(':').0)
    == caution + entries.sorted().flat_map(entry => entry.1)
}

test "a worth counts on what would follow an action that's dimmed" {
  source = """
    players Ann, Bob
    turn opening: Ann
      enter, leave: seen by Bob
    score 5, 0 if opening is leave
    turn last: Ann
      fall, stand, duck: seen by Bob
    score 1, 4 if last is fall
    score 2, 3
    """
  expect report_on(source) == """
    Ann expects 5.000
    Bob expects 0.000
    1. Ann has seen nothing
      enter: 0.0%, worth 2.000
      leave: 100.0%, worth 5.000
    2. Ann has seen enter (Ann) (not reached)
      fall: 0.0%
      stand: 100.0%
      duck: 0.0%

    """
}

test "the largest scores are exact" {
  source = """
    players Ann, Bob
    turn coin: chance
      heads, tails: seen by nobody: odds 1000000, 1
    score 9e12, 9e12 if coin is heads
    score -9e12, -9e12
    """
  expect report_on(source) == """
    Ann expects 8999982000018.000
    Bob expects 8999982000018.000
    Other plans may be stable too

    """
}

test "a name can't send codes to the terminal" {
  expect report_on("players A\u{1b}c, B\nturn t: chance\n  x: seen by B\nscore 0, 0")
    == "A\u{fffd}c expects 0.000\nB expects 0.000\n"
}

test "if Bob only calls one time in three, Ann always bets" {
  source = rare_bluff(reply: ["call, fold: seen by Ann: odds 1, 2"])
  expect report_on(source) == """
    Ann expects 0.333
    Bob expects -0.333
    1. Ann has seen high (chance)
      bet: 100.0%, worth 1.333
      fold: 0.0%, worth -1.000
    2. Ann has seen low (chance)
      bet: 100.0%, worth 0.000
      fold: 0.0%, worth -1.000
    3. Bob has seen bet (Ann) (habit)
      call: 33.3%, worth 1.000
      fold: 66.7%, worth -1.000

    """
}

test "Ann can bluff by habit, and still choose freely with a good card" {
  source = rare_bluff(opening: [
    "bet, fold if card is high: seen by Bob",
    "bet, fold if card is low: seen by Bob: odds 1, 19",
  ])
  expect report_on(source) == """
    Ann expects -0.425
    Bob expects 0.425
    1. Ann has seen high (chance)
      bet: 100.0%, worth 1.000
      fold: 0.0%, worth -1.000
    2. Ann has seen low (chance) (habit)
      bet: 5.0%, worth 1.000
      fold: 95.0%, worth -1.000
    3. Bob has seen bet (Ann)
      call: 0.0%, worth -1.478
      fold: 100.0%, worth -1.000

    """
}

test "both players can have habits everywhere, even of taking a dimmed action" {
  source = rare_bluff(opening: ["bet: seen by Bob: odds 3", "fold: seen by Bob"], reply: [
    "call, fold: seen by Ann: odds 1, 1",
  ])
  expect report_on(source) == """
    Ann expects -0.250
    Bob expects 0.250
    1. Ann has seen high (chance) (habit)
      bet: 75.0%, worth 1.500
      fold: 25.0%, worth -1.000
    2. Ann has seen low (chance) (habit)
      bet: 75.0%, worth -0.500
      fold: 25.0%, worth -1.000
    3. Bob has seen bet (Ann) (habit)
      call: 50.0%, worth 1.000
      fold: 50.0%, worth -1.000

    """
}

test "a worth keeps to later habits, which are marked even if they aren't reached" {
  source = """
    players Ann, Bob
    turn coin: chance
      heads, tails: seen by nobody
    turn offer: Ann
      settle, peek: seen by Bob
    score 5, 5 if offer is settle
    turn glimpse: chance
      shiny, dull if coin is heads: seen by Ann: odds 3, 1
      shiny, dull if coin is tails: seen by Ann
    turn guess: Ann
      heads, tails: seen by Bob: odds 4, 1
    score 9, 1 if coin is heads and guess is heads or coin is tails and guess is tails
    score 0, 10

    """
  expect report_on(source) == """
    Ann expects 5.000
    Bob expects 5.000
    1. Ann has seen nothing
      settle: 100.0%, worth 5.000
      peek: 0.0%, worth 4.500
    2. Ann has seen peek (Ann), then dull (chance) (habit) (not reached)
      heads: 80.0%
      tails: 20.0%
    3. Ann has seen peek (Ann), then shiny (chance) (habit) (not reached)
      heads: 80.0%
      tails: 20.0%

    """
}

test "the free choices around a habit can still be mixed" {
  source = """
    players Ann, Bob
    turn card: chance
      high, middle, low: seen by Ann: odds 4, 1, 5
    turn opening: Ann
      bet, fold if card is not middle: seen by Bob
      bet, fold if card is middle: seen by Bob: odds 1, 1
    score -1, 1 if opening is fold
    turn reply: Bob
      call, fold: seen by Ann
    score 1, -1 if reply is fold
    score 2, -2 if card is high
    score 0, 0 if card is middle
    score -2, 2

    """
  expect report_on(source) == """
    Ann expects 0.133
    Bob expects -0.133
    1. Ann has seen high (chance)
      bet: 100.0%, worth 1.667
      fold: 0.0%, worth -1.000
    2. Ann has seen middle (chance) (habit)
      bet: 50.0%, worth 0.333
      fold: 50.0%, worth -1.000
    3. Ann has seen low (chance)
      bet: 23.3%, worth -1.000
      fold: 76.7%, worth -1.000
    4. Bob has seen bet (Ann)
      call: 66.7%, worth -1.000
      fold: 33.3%, worth -1.000

    """
}

test "Bob doesn't refuse an invitation that's worth 10 to him" {
  source = """
    players Ann, Bob
    turn ask: Ann
      stay, invite: seen by Bob
    score 1, 1 if ask is stay
    turn reply: Bob
      refuse, accept: seen by Ann
    score 0, 0 if reply is refuse
    turn last: Ann
      spoil, share: seen by Bob
    score -1, -1 if last is spoil
    score 10, 10

    """
  expect report_on(source) == """
    Ann expects 10.000
    Bob expects 10.000
    Other plans may be stable too
    1. Ann has seen nothing
      stay: 0.0%, worth 1.000
      invite: 100.0%, worth 10.000
    2. Bob has seen invite (Ann)
      refuse: 0.0%, worth 0.000
      accept: 100.0%, worth 10.000
    3. Ann has seen invite (Ann), then accept (Bob)
      spoil: 0.0%, worth -1.000
      share: 100.0%, worth 10.000

    """
}

test "with nothing hidden, choices that aren't reached are the best, or the first of equals" {
  source = """
    players Ann, Bob
    turn plan: Ann
      raid, rest: seen by Bob
    score 2, 0 if plan is rest
    turn answer: Bob
      fight, pay, flee: seen by Ann
    score 1, -1 if answer is pay
    score 5, -1 if answer is flee
    turn weather: chance
      sun, rain: seen by everyone: odds 1, 3
    turn attack: Ann
      wait, charge if weather is sun: seen by Bob
      wait, charge if weather is rain: seen by Bob: odds 1, 2
    score 0, 0 if attack is wait
    turn last: Bob
      burn, hold: seen by Ann
    score -1, -8 if last is burn
    score 4, -4

    """
  expect report_on(source) == """
    Ann expects 2.000
    Bob expects 0.000
    Other plans may be stable too
    1. Ann has seen nothing
      raid: 0.0%, worth 1.000
      rest: 100.0%, worth 2.000
    2. Bob has seen raid (Ann) (not reached)
      fight: 0.0%
      pay: 100.0%
      flee: 0.0%
    3. Ann has seen raid (Ann), then fight (Bob), then sun (chance) (not reached)
      wait: 0.0%
      charge: 100.0%
    4. Ann has seen raid (Ann), then fight (Bob), then rain (chance) (habit) (not reached)
      wait: 33.3%
      charge: 66.7%
    5. Bob has seen raid (Ann), then fight (Bob), then sun (chance), then charge (Ann) (not reached)
      burn: 0.0%
      hold: 100.0%
    6. Bob has seen raid (Ann), then fight (Bob), then rain (chance), then charge (Ann) (not reached)
      burn: 0.0%
      hold: 100.0%

    """
}

test "where scores overlap, the first that applies counts" {
  source = """
    players Ann, Bob
    turn a: Ann
      1, 2, 3: seen by nobody
    turn b: Bob
      1, 2, 3: seen by nobody
    score 0, 0 if a is 1 and b is 1
    score -1, 1 if a is not 3 and b is 2
    score 3, -3 if a is 2 and b is 2 or b is 2 and a is 3
    score 2, -2 if b is 3 and a is 1
    score -2, 2 if b is 3
    score 1, -1 if a is 2 and b is 3 or 1
    score -1, 1 if a is 3 and b is 1

    """
  expect report_on(source) == """
    Ann expects 0.000
    Bob expects 0.000
    1. Ann has seen nothing
      1: 50.0%, worth 0.000
      2: 25.0%, worth 0.000
      3: 25.0%, worth 0.000
    2. Bob has seen nothing
      1: 57.1%, worth 0.000
      2: 28.6%, worth 0.000
      3: 14.3%, worth 0.000

    """
}
