// Nothing Left to Mention: a game of love letters, played a line at a time.
import cli
import io
import ./chaperone { Chaperone }
import ./code { Code }
import ./letter
import ./subjects { Topic }

// Exchange love letters under a chaperone's eye. Each line that you type is one letter.
data Options {}

Options is cli.Cli

fn main() -> u8 {
  _ = cli.read<Options>("nothing-left-to-mention") catch e { return cli.report(e) }
  for topic in Topic.all {
    Console.print("{topic.title}: {topic.subjects().map(subject => subject.name).join(", ")}")
  }

  var aunt = Chaperone(), private = Code()
  io.each_stdin_line(line => {
    struck = aunt.strike(letter.parse(line.utf8_lossy()))
    Console.print(struck.text())
    for new in private.learn(struck) {
      Console.print("{new.subject.name} = {new.meaning.singular}")
    }

    for ban in aunt.judge(struck).bans { Console.print("Banned: {ban.subject.name}") }
  })

  0
}
