// Reads one line of a game file as names, keywords and punctuation.
import unicode
import ./game { Mistake }

// These end a name, so a name that has one of them in it needs quotes.
const keywords: List<Text> = ["if", "is", "not", "and", "or", "as", ",", ":"]

type Token = bare(Text) | quoted(Text)

pub type Line { pub readonly number: Int, tokens: Deque<Token> }

pub fn Line.new(number: Int, text: Str) -> Line {
  var line = Line { number, tokens: Deque() }, rest = unicode.trim(text)
  while not rest.is_empty() and not rest.starts_with("#") {
    if rest.strip_prefix("\"") is some(inside) {
      (name, some(after)) = inside.cut('"') else fail line.mistake("a quote isn't closed")
      if unicode.trim(name).is_empty() { fail line.mistake("a name can't be blank") }
      line.tokens.push_back(:quoted(unicode.words(name).join(" ")))
      rest = unicode.trim(after)
    } else {
      (word, _) = unicode.split_prefix_where(rest, c => not ends_word(c))
      size = if word.is_empty() { 1 } else { word.size }  // A comma or a colon stands alone.
      line.tokens.push_back(:bare(rest[..size]))
      rest = unicode.trim(rest[size..])
    }
  }

  line
}

fn ends_word(c: Char) -> Bool { c.is_space() or c is ',' | ':' | '"' | '#' }

// A name as a game file has to spell it, which is in quotes if it would otherwise end too soon.
pub fn as_written(name: Str) -> Text {
  is_bare = name.split(' ').all(word => not keywords.has(word) and not word.chars.any(ends_word))
  if is_bare { name } else { "\"{name}\"" }
}

pub fn Line.mistake(self, message: Str) -> Mistake { Mistake { line: @number, message } }

pub fn Line.is_done(self) -> Bool { @tokens.is_empty() }

// Whether the next token is this keyword or punctuation mark.
pub fn Line.is_at(self, word: Str) -> Bool { @tokens.first() is some(:bare(next)) and next == word }

pub fn Line.is_at_quote(self) -> Bool { @tokens.first() is some(:quoted(_)) }

// Steps over `word` if it's next, and says whether it was.
pub fn Line.skip(edit self, word: Str) -> Bool {
  if not @is_at(word) { return false }
  _ = @tokens.pop_front()
  true
}

pub fn Line.demand(edit self, word: Str) {
  if not @skip(word) { fail @unexpected("\"{word}\"") }
}

pub fn Line.demand_end(self) {
  if not @is_done() { fail @unexpected("the end of the line") }
}

// Reads a name, which is either quoted, or all the words up to the next keyword.
pub fn Line.name(edit self, wanted: Str) -> Text {
  if @tokens.first() is some(:quoted(quoted)) {
    name = copy quoted
    _ = @tokens.pop_front()
    return name
  }

  var words = List<Text>()
  while @tokens.first() is some(:bare(word)) and not keywords.has(word) {
    words.push(word)
    _ = @tokens.pop_front()
  }

  if words.is_empty() { fail @unexpected(wanted) }
  words.join(" ")
}

// Reads one or more names, with commas between them.
pub fn Line.names(edit self, wanted: Str) -> List<Text> {
  var names: List<Text> = [@name(wanted)]
  while @skip(",") { names.push(@name(wanted)) }
  names
}

pub fn Line.unexpected(self, wanted: Str) -> Mistake {
  match @tokens.first() {
    some(:bare(found)) | some(:quoted(found)) =>
      @mistake("expected {wanted}, but found \"{found}\"")
    none => @mistake("expected {wanted}, but the line ends")
  }
}
