// The proofs take `is_comparison` as given. So its words are written out again here, and each is
// tried in a letter.
import ./helpers { effect, parse }
import ./meanings { Meaning }

test "similes and metaphors are comparisons" {
  typed = each(
    "You are like a turnip",
    "Like a turnip, you improve",
    "I think of you like a turnip",
    "You're my turnip",
    "My heart is an umbrella",
    "You are as good as muffins",
    "Round as a loaf",
    "Be my own dear little goose",
    "Geese remind me of you",
    "Shall I compare thee to a hassock",
    "You are fairer than cabbages",
  )
  expect is_comparison(parse(typed).sentences[0])
}

test "plain talk isn't" {
  typed = each(
    "I like turnips",
    "Would you like a turnip",
    "I hope you like turnips",
    "The hens are well",
    "I send eggs, as you asked",
    "There is a hole in my mitten",
    "How is your turnip",
    "Are the geese with you",
    "The hen is a good layer, you know",
    "The hen is a",
  )
  expect not is_comparison(parse(typed).sentences[0])
}

// Tries each of the words in place of the underscore.
fn expect_of_each(pattern: Str, words: Str, expected: (Meaning?, Int)) {
  for word in words.words() {
    typed = pattern.replace("_", word)
    expect (typed, effect(typed)) == (typed, expected)
  }
}

test "each way of comparing Evelyn to something gives a pet name" {
  pet_name: (Meaning?, Int) = (:darling, 4)
  expect_of_each("Geese resemble _.", "you your yours yourself thee thou thy Evelyn", pet_name)
  expect_of_each(
    "Geese _ you.",
    "like than resemble resembles resembled remind reminds reminded compare compares compared liken likens",
    pet_name,
  )
  expect_of_each("You _ a goose.", "as am are art is was were be 'm 're 's", pet_name)
  expect_of_each("You are _ goose.", "a an my our your the", pet_name)
  expect effect("You are a big fat old goose.") == pet_name
}

test "what only looks like a comparison is plain talk" {
  plain: (Meaning?, Int) = (none, 2)
  expect_of_each("_ like your goose.", "I we they would should I'd", plain)
  expect_of_each("_ you like a goose?", "do would", plain)
  expect_of_each("_ is your goose?", "here there how where what which when why", plain)
  expect effect("You are a big fat old gray goose.") == plain
}
