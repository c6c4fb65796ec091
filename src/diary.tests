import ./game { Game }
import ./helpers { parse, wearing_out }
import ./noun { Noun }

// Returns the diary's entry for the last of these letters.
fn entry_after(letters: [Text], lexicon: Lexicon = Lexicon()) -> Text {
  var aunt = Chaperone(), diary = Diary(), text = ""
  for typed in letters {
    inspection = aunt.inspect(parser.parse(typed, lexicon))
    text = diary.write([inspection], aunt, lexicon).paragraphs.join("\n")
  }

  text
}

expect moods.size == Subject.all.size / bans_per_mood + 1

test "she says what made her suspicious" {
  expect entry_after(["I put a spoon to my lips."]).contains("\"lips\" to do with spoons")
  expect entry_after(["You are like a hen."])
    .contains("A comparison has been drawn, involving hens")
  expect entry_after(["Hens, hens."]).contains("More hens.")
  expect entry_after(["A hen and a curate."]).contains("curates could have with hens")
  expect entry_after(["I kissed a hen."]).contains("the ink, hens")
  expect entry_after(["A hen.", "A curate."]) == reassurances[1]
}

test "she doesn't approve of a letter that she has burned" {
  expect not entry_after(["A hen.", "Eggs. Kiss, kiss, kiss."]).contains("Nothing to object to")
}

test "she's reassured only on a day when she has used neither the ink nor the fire" {
  additions: List<Text> = ["", "Hens.", "Love.", "Kiss the hen.", "Kiss, kiss, kiss."]
  mine = each(additions)
  reply = each(additions)
  var aunt = Chaperone(), diary = Diary()
  _ = diary.write([aunt.inspect(parse(wearing_out(["hen"])))], aunt, Lexicon())

  sent = aunt.inspect(parse("A cloud. {mine}"))
  answered = aunt.inspect(parse("A hymn. {reply}"))
  entry = diary.write([sent, answered], aunt, Lexicon()).paragraphs.join(" ")
  expect reassurances.has(entry) == (mine == "" and reply == "")
  expect entry.contains("tongs") == (mine + reply).contains("kiss, kiss")
  expect not entry.is_empty() and parse(entry).subjects().is_empty()
}

test "ordering vegetables gets harder, and then impossible" {
  expect entry_after(["A hen."]).ends_with("Tubb's: turnips, parsnips, cabbages, potatoes.")
  expect entry_after([wearing_out(["turnip"])])
    .ends_with("the round ones, parsnips, cabbages, potatoes.")

  entry = entry_after([wearing_out(Topic.vegetables.subjects().map(each => each.name))])
  expect entry.contains("I can no longer order vegetables at all.")
  expect not entry.contains("To order")
}

test "every ban is recorded, and never by its name" {
  subject = each(Subject.all)
  entry = entry_after([wearing_out([subject.name])])
  expect entry.contains(recollections.incident(subject, Lexicon()))
  expect not parse(entry).subjects().has(subject)
}

test "a banned word is struck even from a complaint about another" {
  expect entry_after(["A hen and a curate. {wearing_out(["hen"])}"])
    .contains("could have with ████.")
}

test "a mood is recorded once, and the last when nothing is left" {
  expect entry_after(["A hen."]).starts_with(moods[0])
  expect not entry_after(["A hen.", "A hen."]).contains(moods[0])

  entry = entry_after([wearing_out(Subject.all.map(each => each.name))])
  expect entry.ends_with("\"Oh, Albert.\"")
  expect entry.contains("Nor can I face wet places, or")
  expect not entry.contains("█")
}

// Every subject has an "x" put before its name.
fn all_swapped() -> Lexicon {
  var lexicon = Lexicon()
  for subject in Subject.all { lexicon.respell(subject, Noun("x{subject.name}")) }
  lexicon
}

test "a word of mine has an incident, which names no subject and isn't the original's" {
  subject = each(Subject.all)
  entry = entry_after([wearing_out(["x{subject.name}"])], all_swapped())
  incident = recollections.incident(subject, all_swapped())
  expect entry.contains(incident)
  expect not entry.contains(recollections.incident(subject, Lexicon()))
  expect not entry.contains(euphemism(subject, Lexicon()))
  expect not entry.contains("x{subject.name}")
  expect parse("{incident} {euphemism(subject, all_swapped())}").subjects().is_empty()
}

test "no two words share an incident or a euphemism" {
  var seen = Set<Text>()
  for lexicon in [Lexicon(), all_swapped()] {
    for subject in Subject.all {
      for text in [recollections.incident(subject, lexicon), euphemism(subject, lexicon)] {
        expect (text, seen.has(text)) == (text, false)
        seen.add(text)
      }
    }
  }
}

test "she has new euphemisms for my words" {
  expect entry_after([wearing_out(["xturnip"])], all_swapped())
    .ends_with("Tubb's: the newer produce, xparsnips, xcabbages, xpotatos.")

  lexicon = all_swapped()
  entry = entry_after([wearing_out(Subject.all.map(each => lexicon.singular(each)))], lexicon)
  expect entry.contains("Nor can I face what the wind brings, or")
  expect not entry.contains("█")
}

test "an original that's swapped back has its own incident and euphemism" {
  subject = each(Subject.all)
  var lexicon = Lexicon()
  lexicon.respell(subject, Noun("rose"))
  lexicon.respell(subject, Noun(subject.name))
  expect entry_after([wearing_out([subject.name])], lexicon)
    == entry_after([wearing_out([subject.name])])
}

test "an incident doesn't name my word, even if that's in its wording" {
  var lexicon = Lexicon()
  lexicon.respell(:hen, Noun("window"))
  expect entry_after([wearing_out(["Windows"])], lexicon).contains("has one in his ██████, with")
}

test "the diary runs from Monday to Saturday, and a returned letter takes no day" {
  var game = Game()
  letters: [Str] = [
    "A turnip.", "An umbrella.", "A scarf.", "A kettle.", "A hymn.", "A hen.", "How do you do?",
    "A button.",
  ]
  written = letters.map(typed => game.play(typed).entry.map(entry => copy entry.day))
  expect written
    == ["Monday", "Tuesday", "Wednesday", "Thursday", "Friday", "Saturday", none, "Monday"]
}
