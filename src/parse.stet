// Reads a game file. README.md describes the format.
import unicode
import ./colons
import ./game {
  Condition, Game, Mistake, Move, Mover, Odds, Offer, Payoff, Score, Step, Test, Turn,
}
import ./words { Line, as_written }

const reserved_names: List<Text> = ["chance", "everyone", "nobody"]

// The game as far as it's been read. `step_of_turn` finds a turn in its steps by name.
type Draft { game: Game, step_of_turn: Map<Text, Size> }

pub fn game(source: Str) -> Game {
  var draft = Draft { game: Game { title: none, players: [], steps: [] }, step_of_turn: Map() }

  // Names that look the same have to be the same, however their accents were typed.
  normalized = unicode.nfc(source)
  for index, text in normalized.lines() { read_line(edit draft, index + 1, text) }

  game = take draft.game
  if game.players.is_empty() {
    fail Mistake { line: none, message: `the game needs a line such as "players Ann, Bob"` }
  }

  for step in game.steps {
    if step is :turn(turn) and turn.offers.is_empty() {
      fail Mistake { line: turn.line, message: "this turn has no indented actions below it" }
    }
  }

  game
}

fn read_line(edit draft: Draft, number: Int, text: Str) {
  (first_word, rest) = unicode.split_prefix_where(text, c => not c.is_space())
  if first_word == "title" {
    if draft.game.title is not none {
      fail Mistake { line: number, message: "there's already a title" }
    }

    draft.game.title = unicode.words(rest).join(" ")
    return
  }

  if first_word.starts_with("title:") {
    fail Mistake { line: number, message: `the colon after "title" is unwanted` }
  }

  var line = Line.new(number, text)
  if line.is_done() { return }

  if first_word.is_empty() {
    offers = read_offers(edit line, draft)
    some(:turn(turn)) = edit draft.game.steps.last() else panic("read_offers has found the turn")
    turn.offers.append(offers)
  } else if line.skip("players") {
    if not draft.game.players.is_empty() { fail line.mistake("the players are already listed") }
    draft.game.players = read_players(edit line)
  } else if draft.game.players.is_empty() {
    fail line.unexpected(`"title" or "players"`)
  } else if line.skip("turn") {
    turn = read_turn(edit line, draft)
    draft.step_of_turn[turn.name] = draft.game.steps.size
    draft.game.steps.push(:turn(turn))
  } else if line.skip("score") {
    payoff = read_payoff(edit line, draft)
    draft.game.steps.push(:payoff(payoff))
  } else {
    fail line.unexpected(`"turn", "score" or an indented action`)
  }

  line.demand_end()
}

// players Ann, Bob
fn read_players(edit line: Line) -> List<Text> {
  players = line.names("a player's name")
  for index, name in players {
    if reserved_names.has(name) { fail line.mistake("a player can't be called \"{name}\"") }
    if players[..index].has(name) { fail line.mistake("two players are called \"{name}\"") }
  }

  players
}

// turn reply: Bob if opening is bet
fn read_turn(edit line: Line, draft: Draft) -> Turn {
  name = line.name("the turn's name")
  if draft.step_of_turn.get(name) is some(earlier) {
    fail line.mistake(
      "line {draft.game.steps[earlier].line()} already has a turn called \"{name}\""
    )
  }

  line.demand(":")
  who = line.name(`a player or "chance"`)
  mover: Mover = if who == "chance" { :chance } else { :player(find_player(line, draft.game, who)) }
  condition = read_condition(edit line, draft, draft.game.steps.size)
  Turn { line: line.number, name, mover, condition, offers: [] }
}

// call, fold if opening is bet: seen by Ann
// high, low: seen by Ann: odds 1, 3
fn read_offers(edit line: Line, draft: Draft) -> List<Offer> {
  some(:turn(turn)) = draft.game.steps.last()
    else fail line.mistake("an indented line lists actions, so it has to be under a turn")
  actions = line.names("an action")
  condition = read_condition(edit line, draft, draft.game.steps.size - 1)
  if not (line.skip(":") and line.skip("seen") and line.skip("by")) {
    fail line.unexpected(`": seen by" and who sees the action`)
  }

  witnesses = read_witnesses(edit line, draft.game, turn.mover)
  odds = read_odds(edit line, actions.size)
  List.filled_by(actions.size, index => {
    action = actions[index]
    var seen_as = Map<Int, Text>()
    for player, disguise in witnesses { seen_as[player] = disguise else action }
    move = Move { turn: turn.name, mover: turn.mover, action, seen_as, odds: odds[index] }
    Offer { line: line.number, move: Frozen.of(move), condition }
  })
}

// Ann, everyone as a card
//
// Returns the players who see the action, apart from the mover, each with any disguise that it has.
fn read_witnesses(edit line: Line, game: Game, mover: Mover) -> Map<Int, Text?> {
  var listed = Map<Text, Text?>()
  loop {
    who = colons.read_witness(edit line, game.players)
    if listed.has(who) { fail line.mistake("\"{who}\" is listed twice") }
    disguise: Text? = if line.skip("as") { colons.read_disguise(edit line) } else { none }
    listed.put(who, disguise)
    if not line.skip(",") { break }
  }

  var witnesses = Map<Int, Text?>()
  if listed.get("everyone") is some(disguise) {
    for player in 0..game.players.size { witnesses.put(player, disguise) }
  }

  for who, disguise in listed {
    if who == "nobody" {
      if listed.size > 1 or disguise is not none {
        fail line.mistake(`"nobody" has to stand alone`)
      }
    } else if who != "everyone" {
      player = find_player(line, game, who)
      if mover == :player(player) and disguise is not none {
        fail line.mistake("{who} takes this action, so it can't be disguised from {who}")
      }

      witnesses.put(player, disguise)
    }
  }

  witnesses.retain((player, _) => mover != :player(player))
  witnesses
}

// : odds 1, 3
//
// Returns each action's odds, which are none if the line doesn't give any.
fn read_odds(edit line: Line, action_count: Size) -> List<Odds?> {
  if not colons.skip_to_odds(edit line) { return List.filled(action_count, none) }
  line.demand("odds")

  var odds = List<Odds?>()
  for word in line.names("an action's odds") {
    number = parse_odds(word)
      else fail line.mistake("odds are whole numbers from 1 to 1,000,000, and \"{word}\" isn't one")
    odds.push(number)
  }

  if odds.size != action_count {
    fail line.mistake(
      "expected odds for {action_count.with_noun("action", "actions")}, but found {odds.size}"
    )
  }

  odds
}

fn parse_odds(word: Str) -> Odds? { Odds.of(try word.parse_digits(10)) }

// score 1, -1 if reply is fold
fn read_payoff(edit line: Line, draft: Draft) -> Payoff {
  var scores = List<Score>()
  for word in line.names("a score") {
    score = Score.read(word) else fail line.mistake(
      "\"{word}\" isn't a score, which is a number within 9 trillion of 0, with up to 6 decimals"
    )
    scores.push(score)
  }

  if scores.size != draft.game.players.size {
    players = draft.game.players.map(player => as_written(player)).join(", ")
    fail line.mistake("expected one score for each player, in the order {players}")
  }

  condition = read_condition(edit line, draft, draft.game.steps.size)
  Payoff { line: line.number, scores, condition }
}

// if card is queen or king and reply is not fold or opening is check
//
// It can only test the turns that come before `own_step`.
fn read_condition(edit line: Line, draft: Draft, own_step: Size) -> Condition {
  if not line.skip("if") { return Condition.always() }

  var alternatives = List<List<Test>>(), tests = List<Test>(), turn = line.name("a turn's name")
  loop {
    line.demand("is")
    is_negated = line.skip("not")
    var actions: List<Text> = [line.name("an action")], next_alternative: Text? = none
    while next_alternative is none and line.skip("or") {
      // Only the word after it tells a further action from the turn that starts an alternative.
      name = line.name("an action or a turn's name")
      if line.is_at("is") { next_alternative = name } else { actions.push(name) }
    }

    test = Test { turn, actions, is_negated }
    check_names(line, test, draft, own_step)
    tests.push(test)

    if next_alternative is some(name) {
      alternatives.push(replace(edit tests, []))
      turn = name
    } else if line.skip("and") {
      turn = line.name("a turn's name")
    } else {
      alternatives.push(tests)
      return Condition { alternatives }
    }
  }
}

fn check_names(line: Line, test: Test, draft: Draft, own_step: Size) {
  turn = find_turn(draft, test.turn, own_step)
    else fail line.mistake("there's no earlier turn called \"{test.turn}\"")
  for action in test.actions {
    if not turn.offers.any(offer => offer.move.action == action) {
      fail colons.unknown_action(line, turn.name, action)
    }
  }
}

fn find_turn(draft: Draft, name: Str, before: Size) -> read Turn? {
  step = try draft.step_of_turn.get(name)
  if step >= before { return none }
  draft.game.turn_at(step)
}

fn find_player(line: Line, game: Game, name: Str) -> Size {
  game.players.find(name) else fail line.mistake("there's no player called \"{name}\"")
}
