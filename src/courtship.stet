// What Evelyn hopes to be told, in order. A wish is granted by one letter that says all of it.
import ./meanings { Meaning }

pub table Wish | hope: Str {
  pet_name     | "to be called something"
  missed       | "to be missed"
  declaration  | "for a declaration"
  first_kiss   | "to be kissed, at last"
  liberties    | "that you will take liberties"
  rendezvous   | "to be met after dark"
  proposal     | "to be asked a certain question"
}

pub fn Wish.meanings(self) -> List<Meaning> {
  match self {
    :pet_name => [:darling]
    :missed => [:longing]
    :declaration => [:love, :darling]
    :first_kiss => [:kiss, :longing]
    :liberties => [:embrace, :kiss]
    :rendezvous => [:tryst, :embrace, :longing]
    :proposal => [:wedding, :love, :darling]
  }
}

pub type Courtship { pub readonly granted: Size = 0 }

pub fn Courtship.new() -> Courtship { Courtship {} }

// This is none once the sweethearts are engaged.
pub fn Courtship.wish(self) -> Wish? { Wish.all.get(@granted) }

pub fn Courtship.wanted(self) -> List<Meaning> { @wish()?.meanings() else [] }

// Whether the current wish or a later one needs this meaning.
pub fn Courtship.still_needs(self, meaning: Meaning) -> Bool {
  Wish.all.any(wish => Int(wish) >= @granted and wish.meanings().has(meaning))
}

// Returns the wish that a letter has granted by saying these things.
pub fn Courtship.hear(edit self, said: [Meaning]) -> Wish? {
  claim every wish: Wish {
    (result == wish)
      == (Int(wish) == old @granted and every meaning in wish.meanings() { said.has(meaning) })
  }

  claim @granted == old @granted + if result is none { 0 } else { 1 }

  wish = try @wish()
  if not wish.meanings().all(meaning => said.has(meaning)) { return none }
  @granted += 1
  wish
}

test "wishes are granted in order, one to a letter, and only in full" {
  var courtship = Courtship()
  expect courtship.hear([:wedding, :love]) is none
  expect courtship.hear(Meaning.all) == :pet_name
  expect courtship.hear([:longing]) == :missed
  expect courtship.hear([:love]) is none
  expect courtship.hear([:darling]) is none
  expect courtship.hear([:darling, :love]) == :declaration
}

test "each wish asks for its own meanings" {
  expect Wish.all.map(wish => wish.meanings().map(meaning => "{meaning.name}").join(" ")) == [
    "darling",
    "longing",
    "love darling",
    "kiss longing",
    "embrace kiss",
    "tryst embrace longing",
    "wedding love darling",
  ]
}
