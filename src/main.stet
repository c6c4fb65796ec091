// Nothing Left to Mention: a game of love letters, played a line at a time.
import cli
import io
import ./game { Game }
import ./post { Delivery }
import ./subjects { Topic }

// Exchange love letters under a chaperone's eye. Each line that you type is one letter.
data Options {}

Options is cli.Cli

fn show(delivery: Delivery) {
  Console.print(delivery.inspection.page.text())
  if delivery.gloss is some(gloss) { Console.print(gloss) }
  for ban in delivery.inspection.findings.bans { Console.print("Banned: {ban.subject.name}") }
}

fn main() -> u8 {
  _ = cli.read<Options>("nothing-left-to-mention") catch e { return cli.report(e) }
  for topic in Topic.all {
    Console.print("{topic.title}: {topic.subjects().map(subject => subject.name).join(", ")}")
  }

  var game = Game()
  io.each_stdin_line(line => {
    round = game.play(line.utf8_lossy())
    show(round.sent)
    if round.reply is some(reply) { show(reply) }
    if game.ending() is some(ending) { Console.print(ending.name) }
  })

  0
}
