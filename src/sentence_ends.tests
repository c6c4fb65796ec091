// Stops and numbers. Greetings, titles and times have a file of tests each.
import sim
import ./edges { WordCount, expect_one_sentence, expect_sentence_ends }
import ./helpers { sentence_sizes, taught }

expect sentence_sizes("One. Two, two! Three three three?! Four; five") == [1, 2, 3, 1, 1]
expect sentence_sizes("Dear Evelyn, the hens are well.") == [2, 4]
expect sentence_sizes(each("", " ", "... 42")).is_empty()

test "the point in a time neither spoils an introduction nor hides a blot" {
  expect taught("Meet me at 3.30 with the umbrella.") == [(:umbrella, :tryst)]
  expect taught("I kiss you at 3.30 and put the spoon to my lips.").is_empty()
}

// A time, a price, a date or a measure.
fn draw_number(parts: WordCount) -> Text {
  rest = List.filled_by(parts, _ => "{sim.one_of<Text>([".", ",", ":", "/", "-"])}{Sim.below(100)}")
  "{sim.one_of<Text>(["", "£", "."])}{Sim.below(100)}{rest.join("")}"
}

test "no number cuts a sentence" (parts: WordCount) {
  expect_one_sentence(sim.one_of<Text>(["", "Rev. ", "Evelyn, "]) + draw_number(parts))
}

test "a stop beside a number still ends its sentence" (parts: WordCount) {
  number = draw_number(parts)
  stop = sim.one_of<Text>([".", "!", "?", ";"])
  expect_sentence_ends("I dream of {number}{stop}")
  expect_sentence_ends("I dream of {number}{stop} {number} ")
  expect_sentence_ends("I dream{stop}{number} ")
  if stop != "." { expect_sentence_ends("I dream of {number}{stop}{number} ") }
}
