import sim
import ./game { Game }
import ./helpers { answer, parse, taught }

expect Code().meanings.size == Subject.all.size

test "a comparison introduces a stand-in" {
  expect taught("You are like a turnip.") == [(:turnip, :darling)]
  expect taught("My heart is an umbrella.") == [(:umbrella, :love)]
  expect taught("Your lips remind me of muffins.") == [(:muffin, :kiss)]
}

test "so does context" {
  expect taught("Good night, my dear little hassock.") == [(:hassock, :darling)]
  expect taught("I held the kettle all evening.") == [(:kettle, :embrace)]
  expect taught("I hold a spoon to my lips, my sweet.") == [(:spoon, :kiss)]
}

test "plain talk introduces nothing" {
  typed = each(
    "Dear Evelyn, the turnips are up.",
    "I hope you like turnips.",
    "A parsnip is like a turnip.",
    "My heart is full. So is the kettle.",
    "You are like a summer's day.",
  )
  expect taught(typed).is_empty()
}

test "a sentence introduces one stand-in, and a letter may have several" {
  expect taught("My heart is a hen in a puddle. I miss the geese.")
    == [(:hen, :love), (:goose, :longing)]
}

test "a comparison passes on the meaning of a stand-in from an earlier letter or sentence" {
  expect taught("A parsnip is like a turnip.", after: "My heart is a turnip.")
    == [(:parsnip, :love)]
  expect taught("A parsnip and a turnip.", after: "My heart is a turnip.").is_empty()
  expect taught("My heart is a turnip. A parsnip is like a turnip.")
    == [(:turnip, :love), (:parsnip, :love)]
}

test "a sentence builds on what the letter's earlier ones introduced, and on nothing else" {
  expect taught("I miss the cloud. Your cloud is like a puddle.")
    == [(:cloud, :longing), (:puddle, :longing)]
  expect taught("I miss the cloud. I held the cloud.") == [(:cloud, :longing)]
  expect taught("I kissed the dear turnip. My turnip, I put the spoon to my lips.")
    == [(:turnip, :kiss)]
}

test "a stand-in keeps its first meaning" {
  expect taught("I put a turnip to my lips.", after: "My heart is a turnip.").is_empty()
  expect taught("My heart is a turnip. I put a turnip to my lips.") == [(:turnip, :love)]
}

// There are only a few subjects, so that sentences often share one.
fn draw_sentence() -> Text {
  nouns: List<Text> = ["turnip", "hens", "spoon", "cloud", "you"]
  links: List<Text> = ["and", "is like", "held", "missed", "and dear"]
  "{sim.one_of(nouns)} {sim.one_of(links)} {sim.one_of(nouns)}."
}

type SentenceCount = Int where 2 <= it <= 8

test "sentences teach the same in one letter as in a letter each" (count: SentenceCount) {
  sentences = List.filled_by(count, _ => draw_sentence())
  var code = Code(), learned = List<Lesson>()
  for typed in sentences { learned.append(code.learn(parse(typed))) }
  expect taught(sentences.join(" ")) == learned.map(new => (new.subject, new.meaning))
}

test "a letter can go on to a second introduction, though its first doesn't speak yet" {
  var game = Game()
  shown = answer(edit game, "You are like a turnip. My turnip, I put the spoon to my lips.")
  expect game.post.code.meaning_of(:spoon) == :kiss and game.courtship.granted == 0
  expect shown.contains(`to my lips. * Between you two, "turnip" now means DARLING.`)
  expect shown.contains(`"spoon" now means KISS.`)
}
