// The respectable subjects, which are all that the sweethearts may write about.

pub table Topic | title: Str {
  vegetables    | "Vegetables"
  weather       | "The weather"
  mending       | "The mending"
  tea           | "The tea table"
  parish        | "The parish"
  poultry       | "Poultry"
}

// A subject is a place in the table. A case's name and plural are those that a game starts with, so
// ask the game's Lexicon how it's spelled now.
pub table Subject | plural: Str  | topic: Topic {
  turnip          | "turnips"    | :vegetables
  parsnip         | "parsnips"   | :vegetables
  cabbage         | "cabbages"   | :vegetables
  potato          | "potatoes"   | :vegetables
  umbrella        | "umbrellas"  | :weather
  puddle          | "puddles"    | :weather
  cloud           | "clouds"     | :weather
  barometer       | "barometers" | :weather
  galosh          | "galoshes"   | :mending
  scarf           | "scarves"    | :mending
  button          | "buttons"    | :mending
  mitten          | "mittens"    | :mending
  kettle          | "kettles"    | :tea
  spoon           | "spoons"     | :tea
  muffin          | "muffins"    | :tea
  loaf            | "loaves"     | :tea
  hymn            | "hymns"      | :parish
  sermon          | "sermons"    | :parish
  hassock         | "hassocks"   | :parish
  curate          | "curates"    | :parish
  goose           | "geese"      | :poultry
  hen             | "hens"       | :poultry
  egg             | "eggs"       | :poultry
  feather         | "feathers"   | :poultry
}

// This goes by English spelling, so that a slip in the table's plurals breaks a proof.
spec fn english_plural(noun: [u8]) -> [u8] {
  if noun == "goose" { return "geese" }
  if noun.last() == 'f' { return noun[..noun.size - 1] + "ves" }
  if noun.last() == 'o' or noun.ends_with("sh") { noun + "es" } else { noun + "s" }
}

claim every subject: Subject { subject.plural == english_plural(subject.name) }

// A careless plural, such as "gooses", doesn't slip past.
pub spec fn Subject.is_spelled(self, word: [u8]) -> Bool {
  word == @name or word == english_plural(@name) or word == @name + "s"
}

pub fn Topic.subjects(self) -> List<Subject> {
  Subject.all.filter(subject => subject.topic == self)
}

// Where one thing leads to another, across topics.
const associations: List<(Subject, Subject)> = [
  (:umbrella, :galosh),
  (:puddle, :goose),
  (:cloud, :kettle),
  (:potato, :button),  // Both have jackets.
  (:cabbage, :hen),
  (:egg, :spoon),
  (:egg, :curate),
  (:loaf, :sermon),
  (:hassock, :feather),
]

pub fn Subject.is_related_to(self, other: Subject) -> Bool {
  self != other
    and (@topic == other.topic
      or associations.has((self, other))
      or associations.has((other, self)))
}

pub fn Subject.relatives(self) -> List<Subject> {
  Subject.all.filter(other => @is_related_to(other))
}

expect Subject.umbrella.relatives() == [:puddle, :cloud, :barometer, :galosh]
expect Subject.galosh.relatives() == [:umbrella, :scarf, :button, :mitten]
