// Nothing Left to Mention: a game of love letters, played a line at a time.
import cli
import io
import ./letter
import ./post { Post }
import ./subjects { Topic }

// Exchange love letters under a chaperone's eye. Each line that you type is one letter.
data Options {}

Options is cli.Cli

fn main() -> u8 {
  _ = cli.read<Options>("nothing-left-to-mention") catch e { return cli.report(e) }
  for topic in Topic.all {
    Console.print("{topic.title}: {topic.subjects().map(subject => subject.name).join(", ")}")
  }

  var post = Post()
  io.each_stdin_line(line => {
    delivery = post.send(letter.parse(line.utf8_lossy()))
    Console.print(delivery.inspection.page.text())
    if delivery.gloss is some(gloss) { Console.print(gloss) }
    for ban in delivery.inspection.findings.bans { Console.print("Banned: {ban.subject.name}") }
  })

  0
}
