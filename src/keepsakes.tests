import ./helpers { parse }
import ./post { Post }

expect Keepsakes().sentences.size == Meaning.all.size

fn kept_from(letters: [Str], meaning: Meaning) -> Text? {
  var post = Post(), keepsakes = Keepsakes()
  for typed in letters { keepsakes.keep(post.send(parse(typed))) }
  keepsakes.sentence_for(meaning)
}

fn kept_for_darling(typed: Str) -> Text? { kept_from([typed], :darling) }

test kept_for_darling {
  "You are like a turnip"                      => "You are like a turnip"
  "  You are like a turnip?!   It rains."      => "You are like a turnip?!"
  "Dear Evelyn, you are like a hen; I am not"  => "you are like a hen;"
  "It rains. 3 hens remind me of you. 12 men"  => "3 hens remind me of you."
  "It rains. (You are a HEN.) So there."       => "(You are a HEN.)"
  "At 9 p.m., Evelyn, Mr. Tubb has a dear hen" => "At 9 p.m., Evelyn, Mr. Tubb has a dear hen"
  "You are like a ｈen █…"                     => "You are like a hen #..."
  "I kiss you. You are a hen. I love you."     => "You are a hen."
  "The hen is laying."                         => none
  "I held a hen."                              => none
}

test "the earliest sentence for each meaning is kept" {
  letters: [Str] = [
    "I miss a cloud. You are a hen. You are a spoon.",
    "I held an egg. Dear muffin!",
  ]
  expect kept_from(letters, :darling) == "You are a hen."
  expect kept_from(letters, :longing) == "I miss a cloud."
  expect kept_from(letters, :embrace) == "I held an egg."
}

test "a sentence that gave no word its meaning isn't kept" {
  expect kept_for_darling("I held a hen. You are a hen. You are a spoon.") == "You are a spoon."
  expect kept_for_darling("My love, you are a hen. You are like a hen!") == "You are like a hen!"
  expect kept_from(["I held a hen.", "My dear hen."], :darling) is none
}

test "a sentence that didn't arrive isn't kept" {
  expect kept_for_darling(each("Love, love, love. You are a hen.", "You are a dear.")) is none
}

test "whatever I type, it's quoted as it was shown" (before: Text, after: Text) {
  var post = Post(), keepsakes = Keepsakes()
  sent = post.send(parse("{before} dear hen {after}"))
  keepsakes.keep(sent)
  sentence = keepsakes.sentence_for(:darling) else return
  expect sent.inspection.page.text().contains(sentence)
  expect keepsakes.postscript(:pet_name, Post()).map(added => added.text())
    == "P.S. I have it by heart: \"{sentence}\""
}
