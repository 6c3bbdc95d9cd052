// game-tree [GAME] [--solve] [-o SVG]
import cli
import io
import system
import ./analysis { Analysis }
import ./failure { Failure }
import ./game { Mistake }
import ./origin { Origin }
import ./output { Output }
import ./picture
import ./report
import ./solution { Solution }

// Draws a bluffing game as a tree, in SVG. It encloses the positions that a player can't tell
// apart, and dims the actions that are always worse than another.
data Options {
  game: cli.FileOrDash?,  // the game's description, or else standard input
  out: cli.FileOrDash?,   // save the picture here, and don't print it
  solve: Bool,            // print a stable plan for two players in place of the picture
}
  where not solve or out is none or out?.path() is not none,
    "--solve prints a report, so -o has to name a file"

Options is cli.Cli { game as "GAME", out as "-o --out SVG" }

// Nothing is saved or printed for a game that's refused, or once a check finds that it would be
// lost.
claim before io.save_or_print(_, _) { Analysis.new returned _ }
claim before io.save_or_print(out, _) { output.would_overwrite_game(out, _) returned false }

claim before io.save_or_print(_, _) {
  every output.would_overwrite_game(_, _) returned would { not would }
}

// Each save comes after a check that its file holds nothing but a picture.
claim before io.save_or_print(out, _) {
  if out is some(path) { last output.would_lose_file(path) returned false }
}

claim never uses files except [files.read, io.save_or_print]

fn run(options: Options) {
  // Nothing is saved or printed for a game that --solve refuses.
  claim before io.save_or_print(_, _) {
    if options.solve { Solution.new returned _ }
  }

  // There's no report until any picture has been saved.
  claim before report.write(_, _) {
    if options.out is not none { io.save_or_print returned _ }
  }

  origin = Origin.open(options.game?.path())
  source = origin.read() catch e { fail Failure { problem: :bad_input, message: "{e}" } }

  picture_output = options.picture_output()
  if picture_output is some(out) { out.protect_game(origin) }
  if options.solve { Output.report.protect_game(origin) }

  text = source.utf8()
    else fail Failure { problem: :bad_input, message: "the game isn't UTF-8 text" }
  analysis = Analysis.new(text) catch mistake { fail refused(mistake) }
  solution: Solution? = if options.solve {
    Solution.new(analysis) catch mistake { fail refused(mistake) }
  } else {
    none
  }

  for line in analysis.unreached_lines() {
    Log.line("game-tree: warning: no play reaches line {line}")
  }

  if picture_output is some(out) { out.write(picture.draw(analysis, solution)) }
  if solution is some(solved) { Output.report.write(report.write(analysis, solved)) }
}

// It's none if the report is printed in place of the picture.
fn Options.picture_output(self) -> Output? {
  if @out?.path() is some(path) { return :saved_picture(path) }
  if @solve { none } else { :printed_picture }
}

fn refused(mistake: Mistake) -> Failure {
  place = if mistake.line is some(line) { "line {line}: " } else { "" }
  Failure { problem: :mistake_in_game, message: place + mistake.message }
}

fn main() -> u8 {
  options = cli.read<Options>("game-tree") catch e { return cli.report(e) }
  run(options) catch failure {
    return io.report(
      failure.problem.exit_code,
      "game-tree: {system.unquoted_line(failure.message)}",
    )
  }

  0
}
