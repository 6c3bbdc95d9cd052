// Notices a colon that's been left out of a line of actions, such as this one:
//
//     call, fold if card is low: seen by Ann, Bob as a move: odds 1, 2
//
// A name runs on to the next keyword, and `seen`, `by` and `odds` aren't keywords. So without its
// colon, a part of the line is swallowed by the name before it. The designer would then be told of
// a name that she never meant, or of nothing at all if it's a disguise.
import ./game { Mistake }
import ./words { Line }

// Reads who sees an action. `seen by Ann odds 1, 2` would give the name "Ann odds 1".
pub fn read_witness(edit line: Line, players: [Text]) -> Text {
  who = line.name(`a player, "everyone" or "nobody"`)
  if ends_like_odds(who) and not players.has(who) {
    fail missing_before("odds", line, or_else: "there's no player called \"{who}\"")
  }

  who
}

// Any text can be a disguise, so only quotes can show that `as a move odds 1` is all meant as one.
pub fn read_disguise(edit line: Line) -> Text {
  is_quoted = line.is_at_quote()
  disguise = line.name("what the action looks like")
  if ends_like_odds(disguise) and not is_quoted {
    fail missing_before("odds", line, or_else: "\"{disguise}\" needs quotes")
  }

  disguise
}

// Steps over the colon before a line's odds, and says whether there was one. A name in quotes
// swallows nothing, so `seen by "Ann" odds 1` comes this far.
pub fn skip_to_odds(edit line: Line) -> Bool {
  if line.is_at("odds") { fail missing_before("odds", line) }
  line.skip(":")
}

// The mistake of testing for an action that a turn doesn't have. A condition comes just before
// `: seen by`, so `if card is low seen by Ann` would test for the action "low seen by Ann".
pub fn unknown_action(line: Line, turn: Str, action: Str) -> Mistake {
  message = "the turn \"{turn}\" has no action called \"{action}\""
  if action.contains(" seen by ") { return missing_before("seen", line, or_else: message) }
  line.mistake(message)
}

// `or_else` is what's wrong if the name was meant as it's written.
fn missing_before(word: Str, line: Line, or_else: Text? = none) -> Mistake {
  other_reading = if or_else is some(message) { ", or else {message}" } else { "" }
  line.mistake("a colon is missing before \"{word}\"{other_reading}")
}

// Any number counts, even one that's wrong as odds. A word such as "infinity" doesn't.
fn ends_like_odds(name: Str) -> Bool {
  (start, some(last)) = name.cut_last(' ') else return false
  is_number = last.to_float() is not none and last.bytes.any(byte => byte.is_digit())
  is_number and (start == "odds" or start.ends_with(" odds"))
}
