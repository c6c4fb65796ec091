// Nothing Left to Mention: a game of love letters, played a line at a time.
import cli
import io
import ./command
import ./game { Game }
import ./narration
import ./screen { Screen }

// Exchange love letters under a chaperone's eye. Each line that you type is one letter.
data Options {}

Options is cli.Cli

// Returns none if the player wants to stop.
fn respond(edit game: Game, line: Str) -> Screen? {
  var screen = Screen()
  match command.classify(line) {
    :letter => {
      round = game.play(line)
      screen.round(round, game)
      return screen
    }
    :swap(words) => {
      swap = game.swap(words) catch refusal {
        screen.refusal(refusal)
        return screen
      }

      screen.swap(swap, game)
      return screen
    }
    :command(:quit) => return none
    :command(:help) => screen.help()
    :command(:code) => screen.code(game.post)
    :command(:diary) => screen.diary(game.diary)
    :unknown_command => screen.paragraph("That isn't a command. {narration.commands}")
    :nothing => {}
  }

  screen.invite()
  screen
}

fn show(screen: Screen) {
  for line in screen.lines { Console.print(line) }
}

fn main() -> u8 {
  _ = cli.read<Options>("nothing-left-to-mention") catch e { return cli.report(e) }
  var game = Game(), input = io.stdin()
  show(Screen.opening(game))
  while game.ending() is none {
    line = input.read_line() else break
    show(respond(edit game, line.utf8_lossy()) else break)
  }

  if game.ending() is none { show(Screen.farewell()) }
  0
}
