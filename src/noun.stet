// How a noun is spelled, and which article it takes.
import ./subjects { Subject }

// A word that the player brings to the table. Both forms are in lower case.
pub data Noun { singular: Text, plural: Text }

fn guess_plural(singular: Str) -> Text {
  if ["s", "x", "z", "ch", "sh"].any(ending => singular.ends_with(ending)) {
    return singular + "es"
  }

  if singular.strip_suffix("y") is some(stem)
      and stem.bytes.last() is not some('a' | 'e' | 'i' | 'o' | 'u') {
    return stem + "ies"
  }

  singular + "s"
}

// One of the original subjects keeps its own plural, whatever is given.
pub fn Noun.new(singular: Str, plural: Str? = none) -> Noun {
  if Subject.from_name(singular) is some(original) {
    return Noun { singular, plural: original.plural }
  }

  if plural is some(given) { return Noun { singular, plural: given } }
  Noun { singular, plural: guess_plural(singular) }
}

pub spec fn Noun.is_spelled(self, word: [u8]) -> Bool {
  word == @singular or word == @plural or word == @singular.bytes + "s"
}

// Every subject has three spellings, so that a careless plural such as "gooses" doesn't slip past.
pub fn Noun.spellings(self) -> [Text; 3] {
  claim every word: Text { result.has(word) == is_spelling(word, @singular, @plural) }

  [@singular, @plural, @singular + "s"]
}

// Looks among those spellings without making them, since it's asked of every word in a letter.
pub fn is_spelling(word: Str, singular: Str, plural: Str) -> Bool {
  word == plural or word.strip_prefix(singular) is some("" | "s")
}

// This goes by the first letter alone, so it gives "an unicorn" and "a hour".
pub fn article_for(noun: Str) -> Str {
  if noun.get(0) is some('a' | 'e' | 'i' | 'o' | 'u') { "an" } else { "a" }
}

test guess_plural {
  "rose"   => "roses"
  "walrus" => "walruses"
  "fox"    => "foxes"
  "topaz"  => "topazes"
  "peach"  => "peaches"
  "radish" => "radishes"
  "moth"   => "moths"
  "daisy"  => "daisies"
  "tray"   => "trays"
  "turkey" => "turkeys"
  "toy"    => "toys"
  "guy"    => "guys"
  "tomato" => "tomatos"
}

expect Noun("mouse", "mice").spellings() == ["mouse", "mice", "mouses"]

test "an original subject keeps its own plural" {
  subject = each(Subject.all)
  expect Noun(subject.name).plural == subject.plural
  expect Noun(subject.name, "others").plural == subject.plural
}
