expect Lexicon().swapped_in.size == Subject.all.size

test "a new game has the original subjects" {
  subject = each(Subject.all)
  word: Text = each(subject.name, subject.plural, "{subject.name}s")
  expect original_owner(word) == subject and Lexicon().named(word) == subject
}

expect original_owner(each("", "s", "then", "hence", "eggshell", "accurate")) is none

test "a subject is known by its new spellings, and no longer by its old ones" {
  var lexicon = Lexicon()
  lexicon.respell(:hen, Noun("duck"))
  lexicon.respell(:hen, Noun("mouse", "mice"))
  expect lexicon.singular(:hen) == "mouse" and lexicon.plural(:hen) == "mice"
  for word in ["mouse", "mice", "mouses"] { expect lexicon.named(word) == :hen }
  for word in ["hen", "hens", "duck", "ducks", "mices", "mousetrap"] {
    expect lexicon.named(word) is none
  }
}

test "a spelling is kept for the subject that first had it" {
  var lexicon = Lexicon()
  lexicon.respell(:goose, Noun("duck"))
  lexicon.respell(:goose, Noun("swan"))
  noun = each(Noun("goose"), Noun("ducks"), Noun("swan"), Noun("gander", "geese"))
  expect lexicon.can_respell(:goose, noun)
  expect not lexicon.can_respell(:egg, noun)
}
