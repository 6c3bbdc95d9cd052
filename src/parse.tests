import random
import ./model

const start = """
  players Ann, Bob, Cy
  turn card: chance
    low, mid, high: seen by Ann
  turn bid: Ann

  """

fn refusal(source: Str) -> Text {
  _ = game(source) catch mistake { return "{mistake.line else 0}: {mistake.message}" }
  "accepted"
}

fn first_bid(action_line: Str) -> Offer {
  parsed = game(start + action_line)
  :turn(turn) = parsed.steps[1] else panic("the second step is a turn")
  turn.offers[0]
}

test "a file has a title, players, turns and scores" {
  parsed = game(
    "\u{feff}title Who's  \"bluffing\": #2\r\n# A comment\r\n\r\n{start}\tpass: seen by Bob\nscore 1.5, -2, +0"
  )
  expect parsed.title == `Who's "bluffing": #2`
  expect parsed.players == ["Ann", "Bob", "Cy"]
  expect parsed.steps.size == 3
  expect parsed.steps[0] is :turn(turn)
    and turn.mover == :chance
    and turn.offers.map(offer => offer.move.action) == ["low", "mid", "high"]
  expect parsed.steps[2]
    == :payoff(Payoff { line: 9, scores: [1.5, -2, 0], condition: Condition.always() })
}

test "each witness sees an action as itself or in disguise" {
  expect first_bid("  up: seen by nobody").move.seen_as.is_empty()
  expect first_bid("  up: seen by Cy").move.seen_as == Map.of_pairs([(2, "up")])
  expect first_bid("  up: seen by everyone").move.seen_as == Map.of_pairs([(1, "up"), (2, "up")])
  expect first_bid("  up: seen by Cy, everyone as a bid").move.seen_as
    == Map.of_pairs([(1, "a bid"), (2, "up")])
}

test "or lists further actions, or starts an alternative" {
  offer = first_bid("  up if card is low or mid and card is not mid or card is high: seen by Bob")
  expect offer.condition.alternatives == [
    [
      Test { turn: "card", actions: ["low", "mid"], is_negated: false },
      Test { turn: "card", actions: ["mid"], is_negated: true },
    ],
    [Test { turn: "card", actions: ["high"], is_negated: false }],
  ]
}

expect refusal("players Zoe\u{308}\nturn a: Zo\u{eb}\n  x: seen by nobody") == "accepted"

test "a mistake is reported with its line" {
  expect refusal("") == `0: the game needs a line such as "players Ann, Bob"`
  expect refusal("turn a: chance") == `1: expected "title" or "players", but found "turn"`
  expect refusal("title A\ntitle B") == "2: there's already a title"
  expect refusal("players A\nplayers B") == "2: the players are already listed"
  expect refusal("players A, A") == `1: two players are called "A"`
  expect refusal("players chance") == `1: a player can't be called "chance"`
  expect refusal("players A\n  x: seen by A")
    == "2: an indented line lists actions, so it has to be under a turn"
  expect refusal(start) == "4: this turn has no indented actions below it"
  expect refusal(start + "up: seen by Bob")
    == `5: expected "turn", "score" or an indented action, but found "up"`
  expect refusal(start + "turn card: Bob") == `5: line 2 already has a turn called "card"`
  expect refusal(start + "turn next") == `5: expected ":", but the line ends`
  expect refusal(start + "turn next: Di") == `5: there's no player called "Di"`
}

test "every action has to say who sees it" {
  expect refusal(start + "  up")
    == `5: expected ": seen by" and who sees the action, but the line ends`
  expect refusal(start + "  up: seen by Di") == `5: there's no player called "Di"`
  expect refusal(start + "  up: seen by Bob, Bob as x") == `5: "Bob" is listed twice`
  expect refusal(start + "  up: seen by Bob, nobody") == `5: "nobody" has to stand alone`
  expect refusal(start + "  up: seen by Ann as down")
    == "5: Ann takes this action, so it can't be disguised from Ann"
}

test "conditions and scores are checked" {
  expect refusal(start + "  up if bid is up: seen by Bob")
    == `5: there's no earlier turn called "bid"`
  expect refusal(start + "score 0, 0, 0 if card is ace")
    == `5: the turn "card" has no action called "ace"`
  expect refusal(start + "score 1, 2")
    == "5: expected one score for each player, in the order Ann, Bob, Cy"
  expect refusal(`players "Lee, Ann", Bob` + "\nscore 1, 2, 3")
    == `2: expected one score for each player, in the order "Lee, Ann", Bob`
  score = each("lots", "1 2", "0.0000001", "1e13")
  expect refusal(start + "score {score}, 0, 0").starts_with("5: \"{score}\" isn't a score")
}

const deal = "players Ann\nturn card: chance\n"

fn odds_of(action_lines: Str) -> List<Odds?> {
  game(deal + action_lines).turn_at(0).offers.map(offer => offer.move.odds)
}

test "a line of chance's actions may end with odds" {
  expect odds_of("  a, b: seen by Ann: odds 1, 1000000\n  c: seen by Ann") == [1, 1_000_000, none]
  expect odds_of("  a: seen by everyone as a card:odds 7 # A comment") == [7]
}

test "a line of a player's actions may end with odds" {
  expect first_bid("  up: seen by Bob: odds 3").move.odds == 3
  expect first_bid("  up: seen by Bob").move.odds is none
}

test "odds is still an ordinary name" {
  expect odds_of(`  odds, long odds: seen by Ann as "odds 2"`) == [none, none]
  expect odds_of("  odds: seen by Ann as odds: odds 2") == [2]
}

test "odds have to be one whole number in range for each action, whoever moves" {
  mover = each("chance", "Ann")
  line = "players Ann\nturn card: {mover}\n  high, low: seen by Ann: "
  expect refusal(line + "odds 1") == "3: expected odds for 2 actions, but found 1"
  expect refusal(line + "odds 1, 3, 2") == "3: expected odds for 2 actions, but found 3"
  expect refusal(line + "odds") == "3: expected an action's odds, but the line ends"
  expect refusal(line + "1, 3") == `3: expected "odds", but found "1"`
  expect refusal(line + "odds 1, 3: odds 1, 3") == `3: expected the end of the line, but found ":"`
  word =
    each("0", "-1", "+2", "1000001", "1.5", "2.0", "1e3", "1 2", "many", "99999999999999999999")
  expect refusal(line + "odds 1, {word}")
    == "3: odds are whole numbers from 1 to 1,000,000, and \"{word}\" isn't one"
}

test "a disguise can't swallow odds that have no colon" {
  number = each("3", "0", "-1", "+2", "1.5", ".5", "1e3", "99999999999999999999")
  disguise = "{each("a move odds", "odds")} {number}"
  expect refusal(start + "  call: seen by Bob as {disguise}{each("", ", 2", ", Cy", ": odds 2")}")
    == "5: a colon is missing before \"odds\", or else \"{disguise}\" needs quotes"
}

test "other names may still have odds in them" {
  disguise = each(`"a move odds 3"`, "long odds", "odds 3 to 1", "gods 3", "at-odds 3", "odds nan")
  expect first_bid("  up: seen by Bob as {disguise}").move.seen_as[1] == disguise.replace(`"`, "")
  expect refusal("players odds 3\nturn a: chance\n  odds 2: seen by odds 3") == "accepted"
}

test "a title takes no colon" {
  expect refusal("title: Hi\n" + start) == `1: the colon after "title" is unwanted`
}

// Every kind of line, with few scores, since those are all alike.
fn random_lines(seed: Int) -> List<Text> {
  source = model.sample(seed, max_turns: 3).with_odds(seed).with_habits(seed).source()
  source.lines().map(line => copy line)
}

fn refusal_with(lines: [Text], index: Size, slip: Text) -> Text {
  refusal((lines[..index] + [slip] + lines[index + 1..]).join("\n"))
}

test "leaving out any colon is a mistake at its line, which asks for a colon" (seed: Int) {
  lines = random_lines(seed)
  for index, line in lines {
    for at, byte in line.bytes {
      if byte != ':' { continue }
      message = refusal_with(lines, index, line[..at] + line[at + 1..])
      expect message.starts_with("{index + 1}: a colon is missing")
        or message.starts_with("{index + 1}: expected \":")
    }
  }
}

test "an extra colon after any word is a mistake at its line" (seed: Int) {
  var rng = random.new(seed)
  lines = random_lines(seed)
  for index, line in lines {
    if line.has('"') { continue }  // A colon in quotes is part of a name.
    var words: List<Text> = line.split(' ').map(word => copy word)
    words[rng.below(words.size)].add(":")
    expect refusal_with(lines, index, words.join(" ")).starts_with("{index + 1}: ")
  }
}

test "a colon after title is named, on any line and whatever follows it" (seed: Int, rest: Text) {
  var rng = random.new(seed)
  lines = random_lines(seed)
  index = rng.below(lines.size)
  expect refusal_with(lines, index, "title:{each("", " ", " \"")}{rest}")
    == "{index + 1}: the colon after \"title\" is unwanted"
}
