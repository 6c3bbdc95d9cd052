// game-tree [GAME] [-o SVG]
import cli
import io
import system
import ./analysis { Analysis }
import ./picture

// Draws a bluffing game as a tree, in SVG. It encloses the positions that a player can't tell
// apart, and dims the actions that are always worse than another.
data Options {
  game: cli.FileOrDash?,  // the game's description, or else standard input
  out: cli.FileOrDash?,   // save the picture here, and don't print it
}

Options is cli.Cli { game as "GAME", out as "-o --out SVG" }

table Problem     | exit_code: u8 {
  mistake_in_game | 1
  bad_input       | 2
  output_lost     | 3
}

data Failure { problem: Problem, message: Text }

fn run(options: Options) {
  source = read_game(options) catch e { fail Failure { problem: :bad_input, message: "{e}" } }
  text = source.utf8()
    else fail Failure { problem: :bad_input, message: "the game isn't UTF-8 text" }
  analysis = Analysis.new(text) catch mistake {
    place = if mistake.line is some(line) { "line {line}: " } else { "" }
    fail Failure { problem: :mistake_in_game, message: place + mistake.message }
  }

  for line in analysis.unreached_lines() {
    Log.line("game-tree: warning: no play reaches line {line}")
  }

  svg = picture.draw(analysis)
  io.save_or_print(options.out?.path(), add => add(svg)) catch e {
    fail Failure { problem: :output_lost, message: "couldn't write the picture: {e}" }
  }
}

fn read_game(options: Options) -> List<u8> {
  reader = io.reader_or_stdin(options.game?.path())
  reader.read_all()
}

fn would_overwrite_game(options: Options) -> Bool {
  game = options.game?.path() else return false
  out = options.out?.path() else return false

  // A path that can't be examined is reported when it's read or written.
  io.is_same_file(game, out) catch _ { false }
}

fn main() -> u8 {
  options = cli.read<Options>("game-tree") catch e { return cli.report(e) }
  if would_overwrite_game(options) {
    return cli.report(cli.invalid("game-tree", "the picture would overwrite the game"))
  }

  run(options) catch failure {
    return io.report(
      failure.problem.exit_code,
      "game-tree: {system.unquoted_line(failure.message)}",
    )
  }

  0
}
