// Greetings, by name or by pet name, and addresses. Those after a time are in times.tests.
import sim
import ./chaperone { Findings }
import ./code { Lesson }
import ./edges { WordCount, draw_capitals, expect_one_sentence, expect_sentence_ends, pauses }
import ./game { Game }
import ./helpers { answer, cost, round_of, shown, taught, wearing_out }
import ./meanings { Meaning }
import ./narration
import ./subjects { Subject }

test "addressing Evelyn doesn't spoil an introduction" {
  expect taught("My heart, Evelyn, is like a cabbage.") == [(:cabbage, :love)]
  expect taught("Your lips, Evelyn, are like muffins.") == [(:muffin, :kiss)]
  expect taught("You, Evelyn, are like a turnip.") == [(:turnip, :darling)]
  expect taught("You are, my dear Evelyn, a perfect turnip.") == [(:turnip, :darling)]
}

test "addressing Evelyn doesn't hide a blot" {
  typed = "I kiss you, Evelyn, and put the spoon to my lips."
  expect shown(typed) == "I ████ you, Evelyn, and put the spoon to my lips."
  expect taught(typed).is_empty()
}

test "greeting Evelyn by a pet name spoils no other word" {
  var game = Game()
  _ = game.play("You are like a turnip.")
  shown = answer(edit game, "Dear turnip, the hens are well.")
  expect game.post.code.meaning_of(:hen) is none
  expect shown.contains("That is: Dear DARLING, {narration.granted(:pet_name)}")
  expect shown.cut_text("Evelyn's reply").1 is some(reply) and reply.contains(`bans "turnip".`)
  expect shown.contains("goose hen egg")
}

test "a greeting introduces nothing" {
  typed = each(
    "Dear Evelyn: the hens are well.",
    "Dear Evelyn - the hens are well.",
    "To my very dear Evelyn, the hens are well.",
  )
  expect taught(typed).is_empty()
}

test "a blot in a greeting doesn't spoil what follows" {
  typed = "My darling Evelyn, you are like a turnip."
  expect shown(typed) == "My ███████ Evelyn, you are like a turnip."
  expect taught(typed) == [(:turnip, :darling)]
}

test "a subject makes a greeting only after an endearment, and the words of a greeting" {
  expect taught("My dearest turnip: I miss the cloud.") == [(:turnip, :darling), (:cloud, :longing)]
  expect taught("My umbrella, which I held all evening, is wet.") == [(:umbrella, :embrace)]
  expect taught("The dear umbrella, which I held all evening, is wet.") == [(:umbrella, :embrace)]
  expect taught("My dear umbrella, which I held all evening, is wet") == [(:umbrella, :darling)]
}

const openers: List<Text> = ["to", "oh", "hello", "my", "own", "very", "most", "and"]

// Words that could all stand before Evelyn's name in a greeting. At most one is improper, so that
// the letter isn't burned.
fn draw_greeting_words(count: WordCount) -> List<Text> {
  endearments = meanings.cues(:darling).words().map(word => "{word}")
  var words = List.filled_by(count, _ => sim.one_of(openers + endearments))
  words.insert(Sim.below(count + 1), sim.one_of<Text>(["", "darling", "beloved", "kisses"]))
  words.map(word => sim.one_of([word, word.upper_ascii(), "{word},"]))
}

test "any greeting is a sentence of its own" (count: WordCount) {
  earlier = sim.one_of<Text>(["", "It is Monday. ", "Evelyn, "])
  name = sim.one_of<Text>(["Evelyn", "EVELYN", "evelyn"])
  greeting = "{draw_greeting_words(count).join(" ")} {name}{sim.one_of(pauses)}"
  expect_sentence_ends(earlier + greeting)
}

test "addressing Evelyn in the middle never cuts a sentence" (count: WordCount) {
  address = "{draw_greeting_words(count).join(" ")} Evelyn{sim.one_of(pauses)}"
  if shown(address).contains("█") {
    expect taught("You, {address} put a spoon to my lips.").is_empty()
    expect cost("You, {address} put a spoon to my lips.") == 7
  } else {
    expect_one_sentence(address)
  }
}

test "one other word, anywhere before the name, makes it no greeting" (count: WordCount) {
  var words = draw_greeting_words(count)
  words.insert(Sim.below(words.size + 1), sim.one_of<Text>(["you", "good", "I", "but"]))
  typed = "{words.join(" ")} Evelyn{sim.one_of(pauses)}a hen."
  expect round_of(typed).sent.inspection.page.sentences.size == 1
}

// A game in which the subject may be a word of mine, may have any meaning, and may be banned.
fn draw_game(subject: Subject) -> Game {
  var game = Game()
  if Sim.below(2) == 0 { _ = game.swap([subject.name, "mouse", "mice"]) }

  word = copy game.post.lexicon.singular(subject)
  if Sim.below(2) == 0 {
    _ = game.play("{word} {meanings.cues(sim.one_of(Meaning.all))}")
  }

  if Sim.below(3) == 0 { _ = game.play(wearing_out([word])) }
  game
}

// All that Evelyn and Aunt Honoria make of a letter.
fn readings(take game: Game, typed: Str) -> (List<Lesson>, Findings) {
  sent = game.play(typed).sent
  (sent.learned, sent.inspection.findings)
}

test "any greeting by a pet name is read as if it had a stop" (count: WordCount, pet: Subject) {
  game = draw_game(pet)
  lexicon = game.post.lexicon
  endearment = sim.one_of(meanings.cues(:darling).words().map(word => "{word}"))
  name = sim.one_of<Text>([lexicon.singular(pet), lexicon.plural(pet)])
  greeting = sim.one_of<Text>(["", "It is Monday. ", "Evelyn, "])
    + draw_greeting_words(count).join(" ")
    + draw_capitals(" {endearment}{sim.one_of<Text>([" ", "  ", "\u{a0}"])}{name}")
  rest = sim.one_of<Text>(["the hens are well.", "I held a hen.", "you are like a spoon."])
  expect readings(game, "{greeting}{sim.one_of(pauses)}{rest}")
    == readings(game, "{greeting}! {rest}")
}

test "no other subject before a pause cuts a sentence" {
  pause = each(pauses)
  for opening in [
    "Turnip",
    "My turnip",
    "My darling turnip",
    "Dear, turnip",
    "Dear-turnip",
    "Dear \"turnip",
    "Dear 2 turnips",
    "Dear own turnip",
    "Dear little turnip",
    "Dear rose",
    "The dear turnip",
    "You, my dear turnip",
    "Dear hen and dear turnip",
    "Dear turnip's",
    "Dear Miss Turnip",
  ] {
    page = round_of("{opening}{pause}a hen.").sent.inspection.page
    expect (opening, page.sentences.size) == (opening, 1)
  }
}

expect taught("Dear Evelyn's hen is well.") == [(:hen, :darling)]

test "greetings and comparisons go by their rules, even where those misread a letter" {
  expect taught("My kisses, Evelyn, are like muffins on your lips.") == [(:muffin, :kiss)]
  expect taught("My eyes, Evelyn, are like puddles.").is_empty()
  expect taught("Dear Miss Evelyn, the hens are well.") == [(:hen, :darling)]
  expect taught("You are, Evelyn, a turnip.").is_empty()
  expect taught("Do you, Evelyn, like turnips?") == [(:turnip, :darling)]
  expect taught("I don't like your hen.") == [(:hen, :darling)]
}
