// The game's answer to one typed line, whether it's a letter or a command.
import ./command
import ./game { Game }
import ./narration
import ./screen { Screen }

// Returns none if the player wants to stop.
pub fn respond(edit game: Game, line: Str) -> Screen? {
  var screen = Screen()
  match command.classify(line) {
    :letter => {
      round = game.play(line)
      screen.round(round, game)
      return screen
    }
    :swap(words) => {
      swap = game.swap(words) catch refusal {
        screen.refusal(refusal)
        return screen
      }

      screen.swap(swap, game)
      return screen
    }
    :command(:quit) => return none
    :command(:help) => screen.help()
    :command(:code) => screen.code(game.post)
    :command(:diary) => screen.diary(game.diary)
    :unknown_command => screen.paragraph("That isn't a command. {narration.commands}")
    :nothing => {}
  }

  screen.invite()
  screen
}
