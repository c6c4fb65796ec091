// Nothing Left to Mention: a game of love letters, played a line at a time.
import cli
import io
import ./game { Game }
import ./narration
import ./screen { Screen }

// Exchange love letters under a chaperone's eye. Each line that you type is one letter.
data Options {}

Options is cli.Cli

fn show(draw: fn(edit Screen)) {
  var screen = Screen()
  draw(edit screen)
  for line in screen.lines { Console.print(line) }
}

fn main() -> u8 {
  _ = cli.read<Options>("nothing-left-to-mention") catch e { return cli.report(e) }
  var game = Game(), input = io.stdin()
  show((edit screen) => screen.opening(game))
  while game.ending() is none {
    line = input.read_line() else {
      show((edit screen) => screen.paragraph(narration.farewell))
      break
    }

    round = game.play(line.utf8_lossy())
    show((edit screen) => screen.round(round, game))
  }

  0
}
