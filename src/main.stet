// game-tree [GAME] [--solve] [-o SVG]
import cli
import file_details
import io
import system
import ./analysis { Analysis }
import ./game { Mistake }
import ./origin { Origin }
import ./picture
import ./report
import ./solution { Solution }

// Draws a bluffing game as a tree, in SVG. It encloses the positions that a player can't tell
// apart, and dims the actions that are always worse than another.
data Options {
  game: cli.FileOrDash?,  // the game's description, or else standard input
  out: cli.FileOrDash?,   // save the picture here, and don't print it
  solve: Bool,            // print a stable plan for two players in place of the picture
}
  where not solve or out is none or out?.path() is not none,
    "--solve prints a report, so -o has to name a file"

Options is cli.Cli { game as "GAME", out as "-o --out SVG" }

table Problem     | exit_code: u8 {
  mistake_in_game | 1
  bad_input       | 2
  output_lost     | 3
}

data Failure { problem: Problem, message: Text }

const output_streams: List<Text> = [
  "/dev/stdout", "/dev/fd/1", "/proc/self/fd/1", "/dev/stderr", "/dev/fd/2", "/proc/self/fd/2",
]

// Nothing is saved or printed for a game that's refused, or once a check finds that it would be
// lost.
claim before io.save_or_print(_, _) { Analysis.new returned _ }
claim before io.save_or_print(out, _) { would_overwrite_game(out, _) returned false }

claim before io.save_or_print(_, _) {
  every would_overwrite_game(_, _) returned would { not would }
}

// Each save comes after a check that its file holds nothing but a picture.
claim before io.save_or_print(out, _) { last would_lose_file(out) returned false }

claim never uses files except [files.read, io.save_or_print]

fn run(options: Options) {
  // Nothing is saved or printed for a game that --solve refuses.
  claim before io.save_or_print(_, _) {
    if options.solve { Solution.new returned _ }
  }

  // There's no report until any picture has been saved.
  claim before report.write(_, _) {
    if options.out is not none { io.save_or_print returned _ }
  }

  origin = Origin.open(options.game?.path())
  source = origin.read() catch e { fail Failure { problem: :bad_input, message: "{e}" } }

  out = options.out?.path()
  wants_picture = not options.solve or out is not none
  if wants_picture { protect_game("picture", out, origin) }
  if options.solve { protect_game("report", none, origin) }

  text = source.utf8()
    else fail Failure { problem: :bad_input, message: "the game isn't UTF-8 text" }
  analysis = Analysis.new(text) catch mistake { fail refused(mistake) }
  solution: Solution? = if options.solve {
    Solution.new(analysis) catch mistake { fail refused(mistake) }
  } else {
    none
  }

  for line in analysis.unreached_lines() {
    Log.line("game-tree: warning: no play reaches line {line}")
  }

  if wants_picture { write("picture", out, picture.draw(analysis, solution)) }
  if solution is some(solved) { write("report", none, report.write(analysis, solved)) }
}

fn refused(mistake: Mistake) -> Failure {
  place = if mistake.line is some(line) { "line {line}: " } else { "" }
  Failure { problem: :mistake_in_game, message: place + mistake.message }
}

// Prints the text if `out` is none.
fn write(what: Str, out: Path?, text: Str) {
  // This check comes last, since a file can change while a game is being solved.
  would_lose = would_lose_file(out) catch e { fail cant_write(what, e) }
  if would_lose {
    name = out?.display() else panic("printing loses no file")
    fail Failure {
      problem: :bad_input,
      message: "\"{name}\" isn't a picture, so -o won't replace it",
    }
  }

  io.save_or_print(out, add => add(text)) catch e { fail cant_write(what, e) }
}

// Whether saving would replace an ordinary file that holds something other than a picture.
fn would_lose_file(out: Path?) -> Bool {
  path = out else return false
  found = io.stat(path) else return false
  if found.kind is not :file or found.size == 0 or is_output_stream(path) { return false }
  file = io.open(path)
  start = file.read_exact(0, "<svg".size) else return true
  not start.starts_with("<svg")
}

// These are printed to and never replaced, though they look like a file after `>> log`.
fn is_output_stream(path: Path) -> Bool {
  if output_streams.has(path.display()) { return true }
  target = file_details.link_target(path) catch io.Error { reason: :invalid, .. } { return false }
  output_streams.has(target.utf8_lossy())
}

fn cant_write(what: Str, reason: io.Error) -> Failure {
  Failure { problem: :output_lost, message: "couldn't write the {what}: {reason}" }
}

fn protect_game(what: Str, out: Path?, origin: Origin) {
  would_overwrite = would_overwrite_game(out, origin) catch e { fail cant_write(what, e) }
  if would_overwrite {
    var message = "the {what} would overwrite the game"
    if out is not none { message.add(", whose file isn't a picture") }
    fail Failure { problem: :bad_input, message }
  }
}

// Fails if either file can't be examined, since they might be the same.
fn would_overwrite_game(destination: Path?, origin: Origin) -> Bool {
  out = io.stat(destination else "/dev/stdout") else return false
  if out.kind is not :file { return false }  // A terminal can be both the input and the output.
  origin.stat() is some(game) and out.is_same_file(game)
}

fn main() -> u8 {
  options = cli.read<Options>("game-tree") catch e { return cli.report(e) }
  run(options) catch failure {
    return io.report(
      failure.problem.exit_code,
      "game-tree: {system.unquoted_line(failure.message)}",
    )
  }

  0
}
