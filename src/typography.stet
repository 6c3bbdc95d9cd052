// Sizes of text. An SVG can't measure its own text, so widths are generous estimates for Helvetica.
import unicode
import ./game { Score }
import ./ratio { Ratio }

pub table Font | size: Int {
  title        | 22
  heading      | 14
  body         | 13
  note         | 11
}

pub fn Font.width(self, text: Str) -> Int {
  var hundredths = 0
  for c in text.chars { hundredths += hundredths_of_em(c) }
  (hundredths * @size).ceil_div(100)
}

fn hundredths_of_em(c: Char) -> Int {
  match c {
    ' ' | 'i' | 'j' | 'l' | 'I' | '.' | ',' | ':' | ';' | '\'' => 33
    'f' | 'r' | 't' | '-' | '(' | ')' | '!' => 42
    'm' | 'w' | 'M' | 'W' | '@' | '%' => 100
    'A'..='Z' | '&' => 78
    '!'..='~' | '−' => 62
    '\u{fe0f}' => 65  // This turns the character before it into an emoji, which is wider.
    '‱' => 175
    else => match unicode.char_width(c) {
      0 => 0
      1 if unicode.is_upper(c) => 110
      1 if unicode.is_letter(c) => 85
      1 => 125  // A symbol may be drawn as an emoji.
      else => 170
    }
  }
}

// Writes scores with their signs and the same number of decimals, so that their digits line up.
pub fn aligned_scores(scores: [Score]) -> List<Text> {
  decimals = scores.map(score => digits_of(score).1.size).max() else return []
  scores.map(score => {
    sign = if score > 0 { "+" } else if score < 0 { "−" } else { "" }
    (whole, fraction) = digits_of(score)
    if decimals == 0 { "{sign}{whole}" } else { "{sign}{whole}.{fraction.pad_end(decimals, '0')}" }
  })
}

// Writes an expected score with three decimals, and a sign like those of the scores.
pub fn expected_score(score: Ratio) -> Text {
  text = score.to_fixed(3)
  if text.strip_prefix("-") is some(digits) { return "−{digits}" }
  if text == "0.000" { text } else { "+{text}" }
}

// The digits before the point, and those after it without their trailing zeros.
fn digits_of(score: Score) -> (Text, Text) {
  text = score.text().without_trailing_zeros()
  (whole, fraction) = text.trim_prefix("-").cut('.')
  (whole, fraction else "")
}

expect aligned_scores([10, -2, 0]) == ["+10", "−2", "0"]
expect aligned_scores([10, -0.25, 0, 1.5]) == ["+10.00", "−0.25", "0.00", "+1.50"]
expect [1, -1, 0].map(top => expected_score(Ratio.of(top, 3))) == ["+0.333", "−0.333", "0.000"]
expect [1, -1].map(top => expected_score(Ratio.of(top, 2001))) == ["0.000", "0.000"]
expect Font.body.width("ill") < Font.body.width("bet") < Font.body.width("賭ける")

// Chromium draws these five spades, which are emoji, 81 pixels wide.
expect Font.body.width("♠\u{fe0f}".repeat(5)) >= 81
