import ./players { play_out }
import ./subjects { Subject }

fn total_suspicion(game: Game) -> Int {
  Subject.all.sum(subject => game.post.aunt.suspicion_of(subject))
}

test "careful writing wins" {
  var game = Game()
  _ = play_out(edit game, :careful)
  expect game.ending() == :engaged
}

test "careless writing runs out of words" {
  var game = Game()
  _ = play_out(edit game, :careless)
  expect game.ending() == :unspoken
}

test "a courtship that stops after the declaration is unfinished" {
  var game = Game()
  while game.courtship.wish() != :first_kiss { _ = game.play(players.next_letter(game, :careful)) }
  _ = play_out(edit game, :careless)
  expect game.ending() == :unfinished
}

test "one letter can ruin everything, and gets no reply" {
  var game = Game()
  round = game.play(Subject.all.map(subject => "{subject.plural}. ".repeat(7)).join(""))
  expect round.reply is none
  expect game.ending() == :unspoken
}

test "a returned letter gets no reply" {
  var game = Game()
  expect game.play("How do you do?").reply is none
}

test "even the same letter over and over brings the game to an end" {
  typed = each("A turnip.", "You are a hen.", "Geese. Kiss, kiss, kiss.")
  var game = Game()
  while game.ending() is none {
    before = total_suspicion(game)
    _ = game.play(typed)
    expect total_suspicion(game) > before
  }
}
