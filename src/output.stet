// Writes the picture and the report, without harming the user's files. That takes two checks, since
// each catches what the other can't.
//
// `protect_game` asks which file an output goes to. Only it sees printing that's redirected into
// the game, as by `>> GAME`. It runs for every output before any is written, so that no picture is
// saved if its report would be refused.
//
// `protect_contents` asks what the file that -o names holds. Only it covers the user's other files,
// and a game that's piped in, whose file is unknown. It runs just before the save, since a file can
// change while a game is being solved.
import file_details
import io
import ./failure { Failure }
import ./origin { Origin }

pub type Output = saved_picture(Path) | printed_picture | report

const output_streams: List<Text> = [
  "/dev/stdout", "/dev/fd/1", "/proc/self/fd/1", "/dev/stderr", "/dev/fd/2", "/proc/self/fd/2",
]

pub fn Output.protect_game(self, origin: Origin) {
  would_overwrite = would_overwrite_game(@path(), origin) catch e { fail @lost(e) }
  if not would_overwrite { return }
  fail refusal(match self {
    :saved_picture(_) => "the picture would overwrite the game, whose file isn't a picture"
    :printed_picture => "the picture would overwrite the game"
    :report => "the report would overwrite the game"
  })
}

pub fn Output.write(self, text: Str) {
  @protect_contents()
  io.save_or_print(@path(), add => add(text)) catch e { fail @lost(e) }
}

fn Output.protect_contents(self) {
  :saved_picture(path) = self else return  // Printing replaces no file.
  would_lose = would_lose_file(path) catch e { fail @lost(e) }
  if would_lose {
    fail refusal("\"{path.display()}\" isn't a picture, so -o won't replace it")
  }
}

// Fails if either file can't be examined, since they might be the same.
fn would_overwrite_game(destination: Path?, origin: Origin) -> Bool {
  out = io.stat(destination else "/dev/stdout") else return false
  if out.kind is not :file { return false }  // A terminal can be both the input and the output.
  origin.stat() is some(game) and out.is_same_file(game)
}

// Whether saving would replace an ordinary file that holds something other than a picture.
fn would_lose_file(path: Path) -> Bool {
  found = io.stat(path) else return false
  if found.kind is not :file or found.size == 0 or is_output_stream(path) { return false }
  file = io.open(path)
  start = file.read_exact(0, "<svg".size) else return true
  not start.starts_with("<svg")
}

// These are printed to and never replaced, though they look like a file after `>> log`.
fn is_output_stream(path: Path) -> Bool {
  if output_streams.has(path.display()) { return true }
  target = file_details.link_target(path) catch io.Error { reason: :invalid, .. } { return false }
  output_streams.has(target.utf8_lossy())
}

// It's none for an output that's printed.
fn Output.path(self) -> Path? {
  if self is :saved_picture(path) { path } else { none }
}

fn Output.lost(self, reason: io.Error) -> Failure {
  what = if self is :report { "report" } else { "picture" }
  Failure { problem: :output_lost, message: "couldn't write the {what}: {reason}" }
}

fn refusal(message: Str) -> Failure { Failure { problem: :bad_input, message } }
