// A word that the player brings to the table, and its spellings.
import ./subjects { Subject }

// Both are in lower case.
pub data Noun { singular: Text, plural: Text }

fn guess_plural(singular: Str) -> Text {
  if ["s", "x", "z", "ch", "sh"].any(ending => singular.ends_with(ending)) {
    return singular + "es"
  }

  if singular.strip_suffix("y") is some(stem)
      and stem.bytes.last() is not some('a' | 'e' | 'i' | 'o' | 'u') {
    return stem + "ies"
  }

  singular + "s"
}

// One of the original subjects keeps its own plural, whatever is given.
pub fn Noun.new(singular: Str, plural: Str? = none) -> Noun {
  if Subject.from_name(singular) is some(original) {
    return Noun { singular, plural: original.plural }
  }

  if plural is some(given) { return Noun { singular, plural: given } }
  Noun { singular, plural: guess_plural(singular) }
}

pub spec fn Noun.is_spelled(self, word: [u8]) -> Bool {
  word == @singular or word == @plural or word == @singular.bytes + "s"
}

pub fn Noun.spellings(self) -> [Text; 3] { [@singular, @plural, @singular + "s"] }

test guess_plural {
  "rose"   => "roses"
  "walrus" => "walruses"
  "fox"    => "foxes"
  "topaz"  => "topazes"
  "peach"  => "peaches"
  "radish" => "radishes"
  "moth"   => "moths"
  "daisy"  => "daisies"
  "tray"   => "trays"
  "turkey" => "turkeys"
  "toy"    => "toys"
  "guy"    => "guys"
  "tomato" => "tomatos"
}

expect Noun("mouse", "mice").spellings() == ["mouse", "mice", "mouses"]

test "an original subject keeps its own plural" {
  subject = each(Subject.all)
  expect Noun(subject.name).plural == subject.plural
  expect Noun(subject.name, "others").plural == subject.plural
}
