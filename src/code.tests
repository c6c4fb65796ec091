import sim
import ./game { Game }
import ./helpers { answer, parse, round_of, taught }
import ./lexicon { Lexicon }
import ./noun { Noun }
import ./parser

expect Code().meanings.size == Subject.all.size

test "a comparison introduces a stand-in" {
  expect taught("You are like a turnip.") == [(:turnip, :darling)]
  expect taught("My heart is an umbrella.") == [(:umbrella, :love)]
  expect taught("Your lips remind me of muffins.") == [(:muffin, :kiss)]
}

test "so does context" {
  expect taught("Good night, my dear little hassock.") == [(:hassock, :darling)]
  expect taught("I held the kettle all evening.") == [(:kettle, :embrace)]
  expect taught("I hold a spoon to my lips, my sweet.") == [(:spoon, :kiss)]
}

test "every cue is a word that can get through, and has its own meaning" {
  meaning = each(Meaning.all)
  for cue in meanings.cues(meaning).words() {
    expect parse(cue).sentences[0].words[0].kind == :ordinary
    expect taught("Geese, {cue}.") == [(:goose, meaning)]
  }
}

test "plain talk introduces nothing" {
  typed = each(
    "Dear Evelyn, the turnips are up.",
    "I hope you like turnips.",
    "A parsnip is like a turnip.",
    "My heart is full. So is the kettle.",
    "You are like a summer's day.",
  )
  expect taught(typed).is_empty()
}

test "a sentence introduces one stand-in, and a letter may have several" {
  expect taught("My heart is a hen in a puddle. I miss the geese.")
    == [(:hen, :love), (:goose, :longing)]
}

test "a comparison passes on the meaning of a stand-in from an earlier letter or sentence" {
  expect taught("A parsnip is like a turnip.", after: "My heart is a turnip.")
    == [(:parsnip, :love)]
  expect taught("A parsnip and a turnip.", after: "My heart is a turnip.").is_empty()
  expect taught("My heart is a turnip. A parsnip is like a turnip.")
    == [(:turnip, :love), (:parsnip, :love)]
}

test "a sentence builds on what the letter's earlier ones introduced, and on nothing else" {
  expect taught("I miss the cloud. Your cloud is like a puddle.")
    == [(:cloud, :longing), (:puddle, :longing)]
  expect taught("I miss the cloud. I held the cloud.") == [(:cloud, :longing)]
  expect taught("I kissed the dear turnip. My turnip, I put the spoon to my lips.")
    == [(:turnip, :kiss)]
}

test "a stand-in keeps its first meaning" {
  expect taught("I put a turnip to my lips.", after: "My heart is a turnip.").is_empty()
  expect taught("My heart is a turnip. I put a turnip to my lips.") == [(:turnip, :love)]
}

// There are only a few subjects, so that sentences often share one.
fn draw_sentence() -> Text {
  nouns: List<Text> = ["turnip", "hens", "spoon", "cloud", "you"]
  links: List<Text> = ["and", "is like", "held", "missed", "and dear"]
  "{sim.one_of(nouns)} {sim.one_of(links)} {sim.one_of(nouns)}."
}

type SentenceCount = Int where 2 <= it <= 8

test "sentences teach the same in one letter as in a letter each" (count: SentenceCount) {
  sentences = List.filled_by(count, _ => draw_sentence())
  var code = Code(), learned = List<Lesson>()
  for typed in sentences { learned.append(code.learn(parse(typed))) }
  expect taught(sentences.join(" ")) == learned.map(new => (new.subject, new.meaning))
}

fn glossed(introduction: Str, typed: Str) -> Text? {
  round_of(typed, after: introduction).sent.gloss
}

test glossed {
  "Egg, dear", "An egg, eggs"               => "A DARLING, DARLINGS"
  "Egg, lonely", "an egg, EGGS"             => "a LONGING, LONGINGS"
  "Loaf, heart", "a Loaf, loaves"           => "a LOVE, LOVE"
  "Goose, lips", "a goose, geese, gooses"   => "a KISS, KISSES, KISSES"
  "Hen, arms", "a hen, a hens' day"         => "an EMBRACE, an EMBRACES' day"
  "Hen, dusk", "a hen's egg, an egg's hens" => "a TRYST's egg, an egg's TRYSTS"
  "Hen, veil", "(A hen!) An egg. Hens?"     => "(A WEDDING!) WEDDINGS?"
}

test "a number is glossed only if it's in a sentence with a stand-in" {
  introduction = "You are like a turnip."
  expect glossed(introduction, "Dear Evelyn—3 turnips for you!") == "3 DARLINGS for you!"
  expect glossed(introduction, "My turnip is well...3 hens are not.") == "My DARLING is well..."
  expect glossed(introduction, "Feb. 14, 1896. How is my turnip?") == "How is my DARLING?"
}

expect glossed("Loaf, arms", "Plan A: loaves") == "Plan A: EMBRACES"
expect glossed("Egg, lips", "An 8-egg cake") == "An 8-KISS cake"

test "an article is made to fit across an opening quote, and not across a number or a pause" {
  (introduction, wrong, right, noun) =
    each(("Hen, arms", "a", "an", "EMBRACE"), ("Hen, lips", "an", "a", "KISS"))
  for gap in [" ", "  ", " \"", " '", " “", " ‘", " « ", " (", " [", " **", " _"] {
    expect glossed(introduction, "{wrong}{gap}hen") == "{right}{gap}{noun}"
  }

  for gap in [": ", ", ", "-", " - ", "—", ") ", "\" ", "/", " & ", " 3 ", " 8-", "1 ", " ½ "] {
    expect glossed(introduction, "{wrong}{gap}hen") == "{wrong}{gap}{noun}"
  }
}

test "a respelled subject is read in its own singular and plurals" {
  var lexicon = Lexicon(), code = Code()
  lexicon.respell(:hen, Noun("mouse", "mice"))
  _ = code.learn(parser.parse("I held a mouse.", lexicon))
  expect code.gloss(parser.parse("A Mouse, MICE, mouses, a hen.", lexicon))
    == "An EMBRACE, EMBRACES, EMBRACES, a hen."
}

test "a letter can go on to a second introduction, though its first doesn't speak yet" {
  var game = Game()
  shown = answer(edit game, "You are like a turnip. My turnip, I put the spoon to my lips.")
  expect game.post.code.meaning_of(:spoon) == :kiss and game.courtship.granted == 0
  expect shown.contains(`to my lips. * Between you two, "turnip" now means DARLING.`)
  expect shown.contains(`"spoon" now means KISS.`)
}
