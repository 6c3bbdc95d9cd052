import ./drawing { Drawing, read_svg }
import ./model

fn drawn(source: Str) -> Drawing { read_svg(draw(Analysis.new(source))) }

test "the picture has each of the model's plays once, with its scores and dimming" (seed: Int) {
  sample = model.sample(seed)
  picture = drawn(sample.source())
  expect picture.plays == Map.of(sample.plays, play => (play.actions, play.scores))
  for path, _ in picture.positions {
    for action in sample.actions_at(path) {
      expect picture.dimmed.has(path + [action]) == sample.is_dimmed(path, action)
    }
  }
}

test "each player's scores are in one column" {
  picture = drawn(
    "players Ann, Bob\nturn t: Ann\n  a, b: seen by Bob\nscore 1, -100 if t is a\nscore 25, 3"
  )
  expect Set.of(picture.with_class("score").map(tag => tag.number("x"))).size == 2
}

test "names can't break the markup" {
  svg = draw(
    Analysis.new("title <a>&\u{1}\nplayers <b>\nturn <c>: <b>\n  <d>: seen by nobody\nscore 1")
  )
  expect svg.contains("&lt;a&gt;&amp;\u{fffd}")
  expect not svg.contains(each("<a>", "<b>", "<c>", "<d>"))
}
