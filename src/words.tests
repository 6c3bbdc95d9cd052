fn names_in(text: Str) -> List<Text> {
  var line = Line.new(7, text)
  names = line.names("a name")
  line.demand_end()
  names
}

fn mistake(message: Str) -> Mistake { Mistake { line: 7, message } }

expect names_in("call,all   in , ½ pot") == ["call", "all in", "½ pot"]
expect names_in(`"double or nothing", "a, b: #1"  # a comment`) == ["double or nothing", "a, b: #1"]
expect names_in("all\u{a0}in") == ["all in"]

test "a line that can't be read says what was expected" {
  expect names_in("call,") fails mistake("expected a name, but the line ends")
  expect names_in("if") fails mistake(`expected a name, but found "if"`)
  expect names_in("this or that") fails mistake(`expected the end of the line, but found "or"`)
  expect names_in(`"call`) fails mistake("a quote isn't closed")
  expect names_in(`" "`) fails mistake("a name can't be blank")
}

test "any text is split or refused" (text: Text) {
  _ = Line.new(1, text) catch _ { return }
}
