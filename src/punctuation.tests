import ./chaperone { Chaperone }
import ./helpers { parse, wearing_out }
import ./letter { Letter }

fn Letter.quotes(self) -> List<Text> { @sentences.map(each => each.quote()) }

// A sentence has the same edges once Aunt Honoria has struck "hen" and "Kisses".
fn expect_quotes(typed: Str, sentences: [Text]) {
  letter = parse(typed)
  expect (typed, letter.quotes()) == (typed, sentences)

  var aunt = Chaperone()
  _ = aunt.inspect(parse(wearing_out(["Hen"])))
  struck = sentences.map(each => each.replace("hen", "███").replace("Kisses", "██████"))
  expect (typed, aunt.strike(letter).quotes()) == (typed, struck)
}

test "a sentence keeps its own punctuation" {
  expect_quotes("(One.) \"Two, two!\" Three.Four?", ["(One.)", "\"Two, two!\"", "Three.", "Four?"])
}

test "a sentence keeps its own numbers" {
  first = each("It rains.", "I have 2.", "Come at 3.30!", "(I have 2. )", "Dear Evelyn -")
  second = each("3 eggs.", "\"1,000 eggs.\"", "2.5 eggs.", "1 000 eggs.", "1st eggs.", "Eggs.")
  expect_quotes("{first} {second}", [first, second])
}

test "a sentence keeps all that comes before its stop, after a period that ends nothing" {
  first = "Come at {each("9 p.m.", "9 A.M.", "Rev.")}{each(";", "!", " 3;", ", 21/3.", " (1896).")}"
  second = each("eggs.", "3 eggs.")
  expect_quotes("{first} {second}", [first, second])
}

test "a sentence that ends at a time keeps both its periods, and no more" {
  first = each("Come at 9 p.m.", "(Come at 9 A.M.)")
  second = each("Eggs.", "3 Eggs.", "10 P.M.", "Or at 10 a.m.")
  expect_quotes("{first} {second}", [first, second])
}

const stopped: List<Text> = [
  "It rains.",
  "I have 2!",
  "It is well...",
  `He said "Good day."`,
  "'Is it?'",
  "“Good day!”",
  "(I have 2.)",
  "Come at 9 p.m.",
  "See Rev. 3;",
  "Dear Evelyn!",
  "Dear hen 3:30?",
]

const greetings: List<Text> = [
  "Dear Evelyn,", "Dear Evelyn—", "Dear Evelyn --", "Evelyn,—", "“Dear Evelyn,”", "Dear hen:",
  "(My dear hen,)",
]

const openings: List<Text> = [
  "",
  "3 ",
  "2.5 ",
  "1,000 ",
  "£3 ",
  "#1 ",
  "½ ",
  "٣ ",
  "(",
  "[3] ",
  "“",
  "‘3 ",
  "« ",
  `("`,
  "“...",
  "“... ",
]

// Directly after a stop, these would be taken for part of the sentence that it ends.
const doubtful_openings: List<Text> = [`"`, "'3 ", `"(`, `"'`, `"... `, ".5 ", `"£.5 `]

test "a sentence has its own opening and its own end, however many spaces part it from another" {
  first = each(stopped + greetings)
  for space in ["", " ", "  "] {
    is_clear = space != "" or greetings.has(first)
    for opening in if is_clear { openings + doubtful_openings } else { openings } {
      for second in ["{opening}Eggs.", "{opening}Kisses"] {
        expect_quotes("{first}{space}{second}", [first, second])
      }
    }
  }
}

test "what stands between spaces, and opens nothing, stays with the sentence before it" {
  first = "It rains. {each(":(", ":-)", "(!)", "[...]", `"?"`, "»", "-", "🙂")}"
  second = "{each(openings)}Eggs."
  expect_quotes("{first} {second}", [first, second])
}

test "a sign or a point goes to the next sentence only with a number" {
  first = each("It rains.#", "Dear Evelyn—.")
  expect_quotes("{first}Eggs.", [first, "Eggs."])
}

test "a number before a greeting's pause is part of the greeting" {
  first = "Dear hen 2{each(",", ":", "—", "--")}"
  expect_quotes("{first}{each("", " ")}eggs.", [first, "eggs."])
}

test "a greeting that's ended by the pause in a number doesn't cut the number" {
  second = each("3,000 eggs.", "9:30 is late.", "3-legged geese.")
  expect_quotes("Dear Evelyn {second}", ["Dear Evelyn", second])
}

const lone_numbers: List<Text> = [
  "2.",
  "21!",
  "14, 1896.",
  "14/2/1896.",
  "3.30?!",
  "£2;",
  "½.",
  "(21.)",
  `“21!”`,
  `2"!"`,
  "1... 2... 3!",
]

// This adds a space where the rules need one: "2.2.5" is one number, and the quote in "2.'Is"
// closes.
fn joined(sentences: [Text], space: Str) -> Text {
  var typed = ""
  for next in sentences {
    is_one_number = typed.strip_suffix(".")?.bytes.last() is some('0'..='9') and next[0].is_digit()
    typed.add(if is_one_number or next.starts_with("'") { " {next}" } else { space + next })
  }

  typed
}

test "numbers with no word in their sentence are part of no other" {
  first = each(stopped + greetings)
  space = each("", " ")
  for number in lone_numbers {
    for second in ["Eggs.", "Kisses at 21!", "2.5 Eggs.", "“£3 Eggs?”"] {
      expect_quotes(joined([number, first, number, second, number], space), [first, second])
    }
  }

  for number in lone_numbers + ["21", "14-2-1896", "(3.30)", "£2"] {
    expect_quotes("{first}{space}{number}", [first])
  }
}

test "a letter's first and last sentences keep all that's their own" {
  closing = each("", " 21", " at 3.30", " (1896).", ", Rev. 3", " at 9 p.m.", `."`, ". :)", "! (")
  for opening in openings + doubtful_openings + ["... ", "- "] {
    expect_quotes("{opening}Eggs{closing}", ["{opening}Eggs{closing}"])
  }
}
