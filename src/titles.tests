import sim
import ./edges { WordCount, draw_capitals, expect_one_sentence, expect_sentence_ends }
import ./game { Game }
import ./helpers { answer, cost, diary_on, round_of, shown, taught }

test "a title's period doesn't spoil an introduction" {
  expect taught("I held Mrs. Tubb's umbrella all evening.") == [(:umbrella, :embrace)]
  expect taught("My heart is like MR. Tubb's cabbage.") == [(:cabbage, :love)]
  expect taught("I held it first. The umbrella is wet.").is_empty()
}

test "a title's period doesn't hide a blot" {
  typed = "I kissed Mr. Tubb's dear turnip."
  expect shown(typed) == "I ██████ Mr. Tubb's dear turnip."
  expect taught(typed).is_empty()
}

const titles: List<Text> = ["mr", "mrs", "dr", "st", "rev"]

test "no run of titles cuts a sentence, in any capitals" (count: WordCount) {
  run = List.filled_by(count + 1, _ => {
    draw_capitals(sim.one_of(titles)) + sim.one_of<Text>([". ", ".", "., ", ". & "])
  })

  expect_one_sentence("{run.join("")}{sim.one_of<Text>(["Tubb's", "tubb", "Evelyn,"])}")
}

test "any other stop after a title ends the sentence" {
  expect_sentence_ends(
    "I dream of the {each(titles)}{each("!", "?", ";", ".!", ".;", "...", ").")} "
  )
}

test "so does the period after what only looks like a title" {
  expect_sentence_ends("I dream of the {each("first", "1st", "21ST", "revs", "street")}. ")
}

test "any other short title ends a sentence" {
  var game = Game()
  expect answer(edit game, "I held Col. Bray's umbrella.")
    .contains("Evelyn takes this at face value.")
  expect game.post.code.meaning_of(:umbrella) is none
}

test "Miss Pratt isn't missed" {
  expect taught("Miss Pratt has bought a hen.").is_empty()
  expect not diary_on("Miss Pratt has bought a hen.").contains("\"miss")
  expect taught(each("I MISS THE KETTLE.", "I miss Mrs. Tubb's kettle.")) == [(:kettle, :longing)]
}

// A name may be a hint, a subject or an improper word, which is struck before the letter is judged.
test "calling somebody Miss changes nothing for either reader" (count: WordCount) {
  others: List<Text> = [
    "I", "held", "miss", "dear", "you are like", "a kettle", "Evelyn,", "Mr.", "!",
  ]
  before = List.filled_by(count, _ => sim.one_of(others)).join(" ")
  space = sim.one_of<Text>([" ", "  ", "\u{a0}"])
  name = sim.one_of<Text>(["Pratt", "PRATT", "P", "Émilie", "Evelyn", "Heart", "Goose", "Darling"])
  titled = "{before} with Miss{space}{name} and a hen."
  untitled = "{before} with {name} and a hen."
  expect taught(titled) == taught(untitled)
  expect round_of(titled).sent.inspection.findings == round_of(untitled).sent.inspection.findings
}

test "any other \"miss\" is the verb" {
  phrase =
    each("miss Pratt", "MISS Pratt", "Miss you", "Miss, Pratt", "Miss. Pratt", "Miss 2", "Miss")
  expect taught("Hens {phrase}") == [(:hen, :longing)]
  expect cost("Hens {phrase}") == 4
}
