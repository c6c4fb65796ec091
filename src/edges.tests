// What the tests of greetings, titles, times and stops share. They try a sentence's edges by what
// Evelyn and Aunt Honoria make of it.
import sim
import ./helpers { cost, taught }

// Evelyn and Aunt Honoria both have to see a hint, and a blot, on the far side of `middle`.
pub fn expect_one_sentence(middle: Str) {
  hinted = "Lips {middle} spoon."
  expect taught(hinted) == [(:spoon, :kiss)]
  expect cost(hinted) == 4

  blotted = "I kiss {middle} spoon lips."
  expect taught(blotted).is_empty()
  expect cost(blotted) == 7
}

// Neither may let anything in `opening` color the sentence that follows it.
pub fn expect_sentence_ends(opening: Str) {
  plain = "{opening}the hens are well."
  expect taught(plain).is_empty()
  expect cost(plain) == 2

  hinted = "{opening}I held a hen."
  expect taught(hinted) == [(:hen, :embrace)]
  expect cost(hinted) == 2
}

pub const pauses: List<Text> = [", ", ",", ": ", " - ", "-", "--", " – ", "—", " ― ", ",\" "]

pub type WordCount = Int where 0 <= it <= 6

pub fn draw_capitals(word: Str) -> Text {
  word.chars.map(c => sim.one_of<Text>(["{c}", "{c}".upper_ascii()])).join("")
}
