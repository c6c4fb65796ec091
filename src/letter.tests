fn sentence_sizes(typed: Str) -> List<Int> { parse(typed).sentences.map(each => each.words.size) }

fn Letter.sentence_text(self, at: Size) -> Text {
  words = @sentences[at].words
  List
      .filled_by(words.size, position => @gap_before(at, position) + words[position].written)
      .join("")
    + @gap_after(at)
}

test "a subject is found however it's dressed" {
  typed = each(
    "TURNIPS",
    "the turnip's top",
    "the turnips’ tops",
    "turnip-like",
    "(Turnip!)",
    "2turnips",
    "tur\u{200b}nip",
    "tur\u{ad}nip",
    "ｔｕｒｎｉｐ",
  )
  expect parse(typed).subjects() == [:turnip]
}

expect parse("Hence the geese, then a hen.").subjects() == [:goose, :hen]
expect parse("Kisses").sentences[0].words[0].kind == :improper

expect sentence_sizes("One. Two, two! Three three three?! Four; five") == [1, 2, 3, 1, 1]
expect sentence_sizes("Dear Evelyn, the hens are well.") == [2, 4]
expect sentence_sizes(each("", " ", "... 42")).is_empty()

expect parse(" a\tb\u{1b}[2J\u{202e} ").text() == "a b[2J"

test "a sentence keeps its own punctuation" {
  letter = parse("(One.) \"Two, two!\" Three.Four?")
  expect List.filled_by(4, at => letter.sentence_text(at))
    == ["(One.)", "\"Two, two!\"", "Three.", "Four?"]
}

test "a sentence keeps its own numbers" {
  first = each("It rains.", "I have 2.", "Come at 3.30!", "(I have 2. )", "Dear Evelyn -")
  second = each("3 eggs.", "\"1,000 eggs.\"", "2.5 eggs.", "1 000 eggs.", "1st eggs.", "Eggs.")
  letter = parse("{first} {second}")
  expect List.filled_by(2, at => letter.sentence_text(at)) == [first, second]
}

test "a letter reads as it was written" (typed: Text) {
  expect parse(typed).text() == legible(typed).trim()
}
