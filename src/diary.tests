import ./originals

// Returns the diary's entry for the last of these letters.
fn entry_after(letters: [Text]) -> Text {
  var aunt = Chaperone(), diary = Diary(), text = ""
  for typed in letters {
    inspection = aunt.inspect(originals.parse(typed))
    text = diary.write([inspection], aunt, Lexicon()).paragraphs.join("\n")
  }

  text
}

fn wearing_out(subjects: [Subject]) -> Text {
  subjects.map(subject => "{subject.name}. ".repeat(7)).join("")
}

expect moods.size == Subject.all.size / bans_per_mood + 1

test "she says what made her suspicious" {
  expect entry_after(["I put a spoon to my lips."]).contains("\"lips\" to do with spoons")
  expect entry_after(["You are like a hen."])
    .contains("A comparison has been drawn, involving hens")
  expect entry_after(["Hens, hens."]).contains("More hens.")
  expect entry_after(["A hen and a curate."]).contains("curates could have with hens")
  expect entry_after(["I kissed a hen."]).contains("the ink, hens")
  expect entry_after(["A hen.", "A curate."]) == reassurances[1]
}

test "she doesn't approve of a letter that she has burned" {
  expect not entry_after(["A hen.", "Eggs. Kiss, kiss, kiss."]).contains("Nothing to object to")
}

test "she's reassured only on a day when she has used neither the ink nor the fire" {
  additions: List<Text> = ["", "Hens.", "Love.", "Kiss the hen.", "Kiss, kiss, kiss."]
  mine = each(additions)
  reply = each(additions)
  var aunt = Chaperone(), diary = Diary()
  _ = diary.write([aunt.inspect(originals.parse(wearing_out([:hen])))], aunt, Lexicon())

  sent = aunt.inspect(originals.parse("A cloud. {mine}"))
  answered = aunt.inspect(originals.parse("A hymn. {reply}"))
  entry = diary.write([sent, answered], aunt, Lexicon()).paragraphs.join(" ")
  expect reassurances.has(entry) == (mine == "" and reply == "")
  expect entry.contains("tongs") == (mine + reply).contains("kiss, kiss")
  expect not entry.is_empty() and originals.parse(entry).subjects().is_empty()
}

test "ordering vegetables gets harder, and then impossible" {
  expect entry_after(["A hen."]).ends_with("Tubb's: turnips, parsnips, cabbages, potatoes.")
  expect entry_after([wearing_out([:turnip])])
    .ends_with("the round ones, parsnips, cabbages, potatoes.")

  entry = entry_after([wearing_out(Topic.vegetables.subjects())])
  expect entry.contains("I can no longer order vegetables at all.")
  expect not entry.contains("To order")
}

test "every ban is recorded, and never by its name" {
  subject = each(Subject.all)
  entry = entry_after([wearing_out([subject])])
  expect entry.contains(recollections.incident(subject))
  expect not originals.parse(entry).subjects().has(subject)
}

test "a banned word is struck even from a complaint about another" {
  expect entry_after(["A hen and a curate. {wearing_out([:hen])}"])
    .contains("could have with ████.")
}

test "a mood is recorded once, and the last when nothing is left" {
  expect entry_after(["A hen."]).starts_with(moods[0])
  expect not entry_after(["A hen.", "A hen."]).contains(moods[0])

  entry = entry_after([wearing_out(Subject.all)])
  expect entry.ends_with("\"Oh, Albert.\"")
  expect entry.contains("Nor can I face wet places, or")
  expect not entry.contains("█")
}
