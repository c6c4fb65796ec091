// Nothing Left to Mention: a game of love letters, played a line at a time.
import cli
import io
import ./dialogue { respond }
import ./game { Game }
import ./screen { Screen }

// Exchange love letters under a chaperone's eye. Each line that you type is one letter.
data Options {}

Options is cli.Cli

fn show(screen: Screen) {
  for line in screen.lines { Console.print(line) }
}

fn main() -> u8 {
  _ = cli.read<Options>("nothing-left-to-mention") catch e { return cli.report(e) }
  var game = Game(), input = io.stdin()
  show(Screen.opening(game))
  while game.ending() is none {
    line = input.read_line() else break
    show(respond(edit game, line.utf8_lossy()) else break)
  }

  if game.ending() is none { show(Screen.farewell()) }
  0
}
