// "a.m." and "p.m.". word.stet finds their letters, and sentence_ends.stet judges their periods.
import sim
import ./edges { WordCount, draw_capitals, expect_one_sentence, expect_sentence_ends, pauses }
import ./helpers { cost, diary_on, round_of, shown, taught }

test "the time of day neither spoils an introduction nor hides a blot" {
  expect taught("Meet me at 9 p.m. with the umbrella.") == [(:umbrella, :tryst)]
  expect taught("Meet me at 9 A.M. with the umbrella.") == [(:umbrella, :tryst)]
  expect taught("Meet me at 9p.m., and bring the umbrella.") == [(:umbrella, :tryst)]

  typed = "I kissed it at 9 p.m. and put the spoon to my lips."
  expect shown(typed) == "I ██████ it at 9 p.m. and put the spoon to my lips."
  expect taught(typed).is_empty()
}

test "a sentence can end at a time of day, and does at an initial" {
  expect taught("We met at 9 p.m. The umbrella is wet.").is_empty()
  expect taught("We met at 9 p.m.; the umbrella is wet.").is_empty()
  expect taught("I met J. Tubb with the umbrella.").is_empty()
}

test "the time of day is no figure of speech" {
  typed = each("At 9 p.m. your hen escaped.", "It was 6 a.m. when your hen escaped.")
  expect taught(typed).is_empty()
  expect not diary_on(typed).contains(each("comparison", "figure of speech"))
}

fn draw_time() -> Text {
  sim.one_of<Text>(["", "9", "9 ", "11.30 ", "nine "])
    + draw_capitals(sim.one_of<Text>(["a.m.", "p.m."]))
}

// What may come between a time and the next word, with no stop in it.
const after_times: List<Text> = ["", " ", ", ", " - ", ") ", " \"", ", 3.30 "]

test "no run of times cuts a sentence that goes on in lower case" (count: WordCount) {
  run = List.filled_by(count + 1, _ => draw_time() + sim.one_of(after_times))
  expect_one_sentence(run.join(sim.one_of<Text>(["or ", "à "])))
}

test "a capital, or a further stop, ends the sentence after a time" (count: WordCount) {
  opening = "I dream at {List.filled_by(count + 1, _ => draw_time()).join(" or ")}"
  capitalized = sim.one_of<Text>(["Now", "NOW", "I", "Émilie", "Mrs. Tubb", "Evelyn"])
  expect_sentence_ends("{opening}{sim.one_of(after_times)}{capitalized} said ")
  expect_sentence_ends("{opening}{sim.one_of<Text>([".", "!", "?", ";", "..", ").", ", 3;"])} ")
}

test "addressing Evelyn after a time and a pause doesn't cut the sentence" {
  pause = each(pauses)
  name = each("Evelyn", "EVELYN", "my dear Evelyn", "My own Evelyn", "Miss Evelyn", "Dr. Evelyn")
  expect_one_sentence("at 9 p.m.{pause}{name}{pause}")
  expect taught("A hen like that at 9 p.m.{pause}{name}{each("", ".", "! Well")}")
    == [(:hen, :darling)]
}

test "a blot in such an address is in the sentence too" {
  expect taught("Meet the umbrella at 9 p.m., Darling Evelyn.").is_empty()
}

test "any other \"Evelyn\" after a time is in a new sentence" {
  rest = each(
    " Evelyn,",
    " Dear Evelyn,",
    ", Evelyn says",
    ", Evelyn's aunt says",
    ", Oh my! Evelyn,",
    ", Ask Evelyn,",
  )
  expect_sentence_ends("I dream at 9 p.m.{rest} ")
}

test "what only looks like a time ends a sentence as any period does" {
  lookalike =
    each("p. m.", "p.m", "p.m .", "pm.", "a.", "m.", "b.m.", "p.s.", "spa.m.", "p.mm.", "p.m.m.")
  expect_sentence_ends("I dream at 9 {lookalike} ")
}

// Like a time, "o'clock" is two runs of letters, but neither is a word that a rule looks for.
test "a time is no more of a comparison than \"o'clock\" is" {
  time = each("a.m.", "p.m.", "A.M.", "P.m.")
  for before in ["", "At", "It was", "You are", "Be", "As", "You like", "I like", "You are a"] {
    for after in [
      "your hen", "a hen for you", "hens", "when your hen", "is your hen", "like a hen",
    ] {
      typed = "{before} 9 {time} {after}."
      plain = "{before} 9 o'clock {after}."
      expect (typed, taught(typed), cost(typed)) == (typed, taught(plain), cost(plain))
    }
  }
}

test "a date after a time stands alone" {
  typed = "Meet my turnip at 9 p.m., 14/2/1896."
  expect shown(typed, after: "You are like a turnip.") == typed
  expect round_of(typed, after: "You are like a turnip.").sent.gloss == "Meet my DARLING at 9 p.m.,"
}

test "a pet name after a time is no address, so its capital cuts the sentence" {
  introduction = "You are like a turnip."
  cut = "Meet me at 9 p.m., Dear turnip, with the umbrella."
  expect taught(cut, after: introduction).is_empty()
  expect round_of(cut, after: introduction).sent.gloss == "Dear DARLING,"

  whole = "Meet me at 9 p.m., dear turnip, with the umbrella."
  expect taught(whole, after: introduction) == [(:umbrella, :tryst)]
  expect round_of(whole, after: introduction).sent.gloss
    == "Meet me at 9 p.m., dear DARLING, with the umbrella."
}

test "without its periods, \"am\" is no time, and can make a comparison" {
  expect taught("At 6 am the hens woke me, and I thought of you.") == [(:hen, :darling)]
}
