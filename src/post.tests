import ./helpers { parse, wearing_out }

fn Post.write(edit self, typed: Str) -> Delivery { @send(parse(typed)) }

test "a stand-in is understood from the letter after its introduction" {
  var post = Post()
  expect post.write("I send you eggs.").said.is_empty()
  expect post.write("I put an egg to my lips. I send you eggs.").said.is_empty()

  delivery = post.write("Good day. An egg now, and two EGGS later, and a hen. It rains.")
  expect delivery.said == [StandIn { subject: :egg, meaning: :kiss }]
  expect delivery.gloss == "A KISS now, and two KISSES later, and a hen."
}

test "the letter that gets a stand-in banned is the last that it speaks in" {
  var post = Post()
  _ = post.write("I hugged a loaf.")
  expect post.write("A loaf! ".repeat(5)).gloss == "An EMBRACE! ".repeat(5).trim()
  expect post.usable(:embrace).is_empty()

  delivery = post.write("Two loaves.")
  expect delivery.inspection.page.text() == "Two ██████."
  expect delivery.said.is_empty()
}

test "an introduction that doesn't get through teaches nothing" {
  var post = Post()
  _ = post.write(wearing_out(["Hens"]))
  typed = each(
    "My heart is a hen.",
    "My love, you are a turnip.",
    "Your hen is like my dear turnip.",
    "You are a turnip. Kiss, kiss, kiss.",
  )
  expect post.write(typed).learned.is_empty()
  expect post.code == Code()
}

test "three improper words get a letter burned, but not forgotten" {
  var post = Post()
  expect post.write("Geese. Love, love.").inspection.verdict == :passed
  expect post.write("Turnips. Love, love, love.").inspection.verdict == :burned
  expect post.aunt.suspicion_of(:turnip) == 2
}

test "a letter with no respectable subject comes back, and changes nothing" {
  var post = Post()
  _ = post.write("You are a turnip.")
  before = post
  expect post.write("I think of you constantly.").inspection.verdict == :returned
  expect post == before
}

// There are only a few of each, so that sentences often share a subject.
table Phrase | text: Str {
  turnip     | "a turnip"
  turnips    | "Turnips"
  potato     | "potatoes"
  button     | "a button"
  heart      | "my heart"
  lips       | "lips"
  you        | "you are"
  love       | "love"
  stop       | "."
}

fn typed_from(phrases: [Phrase]) -> Text { phrases.map(phrase => phrase.text).join(" ") }

test "the chaperone acts the same whatever the words privately mean" (
  secrets: List<(Subject, Meaning)>,
  letters: List<List<Phrase>>,
) {
  var plain = Post(), coded = Post()
  for (subject, meaning) in secrets {
    _ = coded.code.learn(parse("{subject.name} {meanings.cues(meaning)}"))
  }

  for phrases in letters {
    expect plain.write(typed_from(phrases)).inspection
      == coded.write(typed_from(phrases)).inspection
  }
}
