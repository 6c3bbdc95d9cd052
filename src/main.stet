// game-tree [GAME] [-o SVG]
import cli
import io
import system
import ./analysis { Analysis }
import ./picture

// Draws a bluffing game as a tree, in SVG. It encloses the positions that a player can't tell
// apart, and dims the actions that are always worse than another.
data Options {
  game: cli.FileOrDash?,  // the game's description, or else standard input
  out: cli.FileOrDash?,   // save the picture here, and don't print it
}

Options is cli.Cli { game as "GAME", out as "-o --out SVG" }

table Problem     | exit_code: u8 {
  mistake_in_game | 1
  bad_input       | 2
  output_lost     | 3
}

data Failure { problem: Problem, message: Text }

// Nothing is saved or printed for a game that's refused, or once a check finds that it would be
// lost.
claim before io.save_or_print(_, _) { Analysis.new returned _ }
claim before io.save_or_print(_, _) { last would_overwrite_game returned false }
claim never uses files except [files.read, io.save_or_print]

fn run(options: Options) {
  redirected = redirected_game(options)
  source = read_game(options, redirected) catch e {
    fail Failure { problem: :bad_input, message: "{e}" }
  }

  would_overwrite = would_overwrite_game(options, redirected) catch e { fail cant_write(e) }
  if would_overwrite {
    fail Failure { problem: :bad_input, message: "the picture would overwrite the game" }
  }

  text = source.utf8()
    else fail Failure { problem: :bad_input, message: "the game isn't UTF-8 text" }
  analysis = Analysis.new(text) catch mistake {
    place = if mistake.line is some(line) { "line {line}: " } else { "" }
    fail Failure { problem: :mistake_in_game, message: place + mistake.message }
  }

  for line in analysis.unreached_lines() {
    Log.line("game-tree: warning: no play reaches line {line}")
  }

  svg = picture.draw(analysis)
  io.save_or_print(options.out?.path(), add => add(svg)) catch e { fail cant_write(e) }
}

fn cant_write(reason: io.Error) -> Failure {
  Failure { problem: :output_lost, message: "couldn't write the picture: {reason}" }
}

// The game's file, if it comes by `< GAME`. Opening it uses up standard input.
fn redirected_game(options: Options) -> io.File? {
  if options.game?.path() is not none { return none }
  io.open_stdin() catch _ { none }  // Any problem is reported when standard input is read.
}

fn read_game(options: Options, redirected: io.File?) -> List<u8> {
  if redirected is some(file) { return file.read_all() }
  reader = io.reader_or_stdin(options.game?.path())
  reader.read_all()
}

// Fails if either file can't be examined, since they might be the same.
fn would_overwrite_game(options: Options, redirected: io.File?) -> Bool {
  out = io.stat(options.out?.path() else "/dev/stdout") else return false
  if out.kind is not :file { return false }  // A terminal can be both the input and the output.
  if redirected is some(file) { return out.is_same_file(file.stat()) }

  // Standard input may still be a file, if that's partly read or is open for writing too.
  io.stat(options.game?.path() else "/dev/stdin") is some(game) and out.is_same_file(game)
}

fn main() -> u8 {
  options = cli.read<Options>("game-tree") catch e { return cli.report(e) }
  run(options) catch failure {
    return io.report(
      failure.problem.exit_code,
      "game-tree: {system.unquoted_line(failure.message)}",
    )
  }

  0
}
