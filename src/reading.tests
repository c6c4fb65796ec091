// How Evelyn and Aunt Honoria read ordinary English, from the typed line to the diary.
import ./game { Game, Round }
import ./meanings { Meaning }
import ./subjects { Subject }

fn first_round(typed: Str) -> Round {
  var game = Game()
  game.play(typed)
}

fn taught(typed: Str) -> List<(Subject, Meaning)> {
  first_round(typed).sent.learned.map(new => (new.subject, new.meaning))
}

fn shown(typed: Str) -> Text { first_round(typed).sent.inspection.page.text() }

test "addressing Evelyn doesn't spoil an introduction" {
  expect taught("My heart, Evelyn, is like a cabbage.") == [(:cabbage, :love)]
  expect taught("Your lips, Evelyn, are like muffins.") == [(:muffin, :kiss)]
  expect taught("You, Evelyn, are like a turnip.") == [(:turnip, :darling)]
  expect taught("You are, my dear Evelyn, a perfect turnip.") == [(:turnip, :darling)]
}

test "addressing Evelyn doesn't hide a blot" {
  typed = "I kiss you, Evelyn, and put the spoon to my lips."
  expect shown(typed) == "I ████ you, Evelyn, and put the spoon to my lips."
  expect taught(typed).is_empty()
}

test "a greeting introduces nothing" {
  typed = each(
    "Dear Evelyn: the hens are well.",
    "Dear Evelyn - the hens are well.",
    "To my very dear Evelyn, the hens are well.",
  )
  expect taught(typed).is_empty()
}

test "a blot in a greeting doesn't spoil what follows" {
  typed = "My darling Evelyn, you are like a turnip."
  expect shown(typed) == "My ███████ Evelyn, you are like a turnip."
  expect taught(typed) == [(:turnip, :darling)]
}
