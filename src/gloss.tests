// The "That is:" text. Which marks and numbers a sentence has is tested in punctuation.tests.
import ./helpers { round_of, shown }
import ./lexicon { Lexicon }
import ./noun { Noun }
import ./parser

fn glossed(introduction: Str, typed: Str) -> Text? {
  round_of(typed, after: introduction).sent.gloss
}

test glossed {
  "Egg, dear", "An egg, eggs"               => "A DARLING, DARLINGS"
  "Egg, lonely", "an egg, EGGS"             => "a LONGING, LONGINGS"
  "Loaf, heart", "a Loaf, loaves"           => "a LOVE, LOVE"
  "Goose, lips", "a goose, geese, gooses"   => "a KISS, KISSES, KISSES"
  "Hen, arms", "a hen, a hens' day"         => "an EMBRACE, an EMBRACES' day"
  "Hen, dusk", "a hen's egg, an egg's hens" => "a TRYST's egg, an egg's TRYSTS"
  "Hen, veil", "(A hen!) An egg. Hens?"     => "(A WEDDING!) WEDDINGS?"
}

test "a number is glossed only if it's in a sentence with a stand-in" {
  expect glossed("I put an egg to my lips.", "It rains. 3 eggs for you. 12 men came.")
    == "3 KISSES for you."

  introduction = "You are like a turnip."
  expect glossed(introduction, "Dear Evelyn—3 turnips for you!") == "3 DARLINGS for you!"
  expect glossed(introduction, "My turnip is well...3 hens are not.") == "My DARLING is well..."
  expect glossed(introduction, "Feb. 14, 1896. How is my turnip?") == "How is my DARLING?"
}

test "a heart after the last stop is a number that stands alone" {
  typed = "How is my turnip? <3"
  expect shown(typed, after: "You are like a turnip.") == typed
  expect glossed("You are like a turnip.", typed) == "How is my DARLING?"
}

expect glossed("Loaf, arms", "Plan A: loaves") == "Plan A: EMBRACES"
expect glossed("Egg, lips", "An 8-egg cake") == "An 8-KISS cake"

test "an article is made to fit across an opening quote, and not across a number or a pause" {
  (introduction, wrong, right, noun) =
    each(("Hen, arms", "a", "an", "EMBRACE"), ("Hen, lips", "an", "a", "KISS"))
  for gap in [" ", "  ", " \"", " '", " “", " ‘", " « ", " (", " [", " **", " _"] {
    expect glossed(introduction, "{wrong}{gap}hen") == "{right}{gap}{noun}"
  }

  for gap in [": ", ", ", "-", " - ", "—", ") ", "\" ", "/", " & ", " 3 ", " 8-", "1 ", " ½ "] {
    expect glossed(introduction, "{wrong}{gap}hen") == "{wrong}{gap}{noun}"
  }
}

test "a respelled subject is read in its own singular and plurals" {
  var lexicon = Lexicon(), code = Code()
  lexicon.respell(:hen, Noun("mouse", "mice"))
  _ = code.learn(parser.parse("I held a mouse.", lexicon))
  expect code.gloss(parser.parse("A Mouse, MICE, mouses, a hen.", lexicon))
    == "An EMBRACE, EMBRACES, EMBRACES, a hen."
}
