import ./helpers { parse }

fn Chaperone.peruse(edit self, typed: Str) -> Findings { @inspect(parse(typed)).findings }

// A chaperone who has banned these subjects, and suspects no others.
fn banning(banned: [Subject]) -> Chaperone {
  var aunt = Chaperone()
  for subject in banned { aunt.suspicion[Int(subject)] = Standing.banned.from }
  aunt
}

fn suspicion_after(typed: Str, subject: Subject) -> Int {
  var aunt = Chaperone()
  _ = aunt.peruse(typed)
  aunt.suspicion_of(subject)
}

expect Chaperone().suspicion.size == Subject.all.size

test "a banned word is struck, with its plural, and no other subject is" {
  banned = each(Subject.all)
  subject = each(Subject.all)
  written = each(subject.name, subject.plural).upper_ascii()
  shown = if subject == banned { "█".repeat(written.size) } else { written }
  expect banning([banned]).strike(parse("A {written}'s worth.")).text() == "A {shown}'s worth."
}

expect banning([:hen]).strike(parse("Then the hens, hence.")).text() == "Then the ████, hence."
expect Chaperone().strike(parse("I love geese.")).text() == "I ████ geese."

test "a word that's repeated costs more than its mentions" {
  expect suspicion_after("A turnip.", :turnip) == 2
  expect suspicion_after("A turnip. More turnips.", :turnip) == 5

  var aunt = Chaperone()
  expect not aunt.peruse("A turnip.").charges[0].is_repeated
  expect aunt.peruse("A turnip.").charges[0].is_repeated
  _ = aunt.peruse("A hen.")
  expect not aunt.peruse("A turnip.").charges[0].is_repeated
}

test "a word that's used too often is banned, once" {
  var aunt = Chaperone()
  for _ in 0..5 { expect aunt.peruse("A turnip.").bans.is_empty() }
  expect aunt.standing(:turnip) == :suspect
  expect aunt.peruse("A turnip.").bans.size == 1
  expect aunt.has_banned(:turnip)
  expect aunt.peruse("A turnip.") == Findings { charges: [], bans: [] }
}

test "odd company costs more, but only in the same sentence" {
  expect suspicion_after("A turnip and a parsnip.", :turnip) == 2
  expect suspicion_after("A turnip and a curate.", :turnip) == 3
  expect suspicion_after("I put a turnip to my lips.", :turnip) == 4
  expect suspicion_after("You are like a turnip.", :turnip) == 4
  expect suspicion_after("I kissed a turnip.", :turnip) == 5
  expect suspicion_after("My heart is like a turnip.", :turnip) == 6
  expect suspicion_after("Dear Evelyn, I have a turnip. My heart is full.", :turnip) == 2
}

test "housekeeping halves the oddness" {
  expect suspicion_after("My heart is like a boiled turnip.", :turnip) == 4
  expect suspicion_after("I boiled a turnip for the curate.", :turnip) == 3
  expect suspicion_after("I boiled a turnip.", :turnip) == 2
}

test "a banned word's blot is odd company for the next" {
  var aunt = banning([:hen])
  expect aunt.peruse("The hen laid an egg.").charges
    == [Charge { subject: :egg, points: 5, is_repeated: false, oddities: [:blot] }]
}

test "suspicion spreads to related words, and no further than it should" {
  var aunt = Chaperone()
  _ = aunt.peruse("Umbrella. ".repeat(4))
  expect aunt.standing(:umbrella) == :suspect
  expect aunt.suspicion_of(each(:cloud, :galosh)) == 1

  _ = aunt.peruse("Umbrella. ".repeat(2))
  expect aunt.has_banned(:umbrella)
  expect aunt.suspicion_of(each(:cloud, :galosh)) == 3
  expect aunt.suspicion_of(each(:scarf, :turnip)) == 0
}

test "one ban can bring down a word that the letter never mentions, and that one another" {
  var aunt = Chaperone()
  for subject in [Subject.umbrella, :galosh, :scarf] { aunt.suspicion[Int(subject)] = 14 }
  expect aunt.peruse("An umbrella.").bans == [
    Ban { subject: :umbrella, through: none },
    Ban { subject: :galosh, through: :umbrella },
    Ban { subject: :scarf, through: :galosh },
  ]
}

test "every new ban is announced, once" (letters: List<List<Subject>>) {
  var aunt = Chaperone(), announced = List<Subject>()
  for mentions in letters {
    findings = aunt.peruse(mentions.map(subject => "My heart is a {subject.name}").join("."))
    announced.append(findings.bans.map(ban => ban.subject))
    for subject in Subject.all {
      expect announced.count(each => each == subject)
        == if aunt.has_banned(subject) { 1 } else { 0 }
    }
  }
}
