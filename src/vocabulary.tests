// The proofs take the word lists and `is_comparison` as given. So the words are written out again
// here, and each is tried in a letter.
import ./helpers { round_of }
import ./meanings { Meaning }

// What a letter makes its one subject mean, and what that costs.
fn effect(typed: Str) -> (Meaning?, Int) {
  delivery = round_of(typed).sent
  (delivery.learned.first()?.meaning, delivery.inspection.findings.charges[0].points)
}

table hints(meaning: Meaning, is_warm: Bool) -> Str {
  :darling | true  => "dear dearest sweet sweetest precious pet angel eyes smile beautiful lovely handsome"
  :darling | false => "face favorite"
  :longing | true  => "lonely sleepless"
  :longing | false => "absence empty apart"
  :love    | true  => "heart hearts soul bosom breast devotion devoted fond fondly"
  :love    | false => "pulse beats ribs"
  :kiss    | true  => "lips lip mouth cheek cheeks"
  :kiss    | false => "mistletoe breath"
  :embrace | true  => "arms waist"
  :embrace | false => "held"
  :tryst   | true  => "midnight moonlight moonlit secret secretly alone"
  :tryst   | false => "gate dusk orchard"
  :wedding | true  => "altar aisle bride groom veil forever husband wife"
  :wedding | false => "ring finger banns rice"
}

test "each hint gives its own meaning, and only a warm one costs more" {
  meaning = each(Meaning.all)
  is_warm = each(true, false)
  for hint in hints(meaning, is_warm).words() {
    expect effect("Geese, {hint}.") == (meaning, if is_warm { 4 } else { 2 })
  }
}

test "some words are warm, and hint at nothing" {
  for word in "tender tenderly tremble trembles trembling blush blushes pillow bed".words() {
    expect effect("Geese, {word}.") == (none, 4)
  }
}

test "each housekeeping word halves the oddness, and leaves the meaning" {
  words = """
    boil boils boiled boiling stew stewed peel peeled bake baked roast roasted soup supper breakfast
    mend mends mended mending darn darned knit knitted wash washed polish polished dust dusted scrub
    scrubbed market grocer price prices penny pence shilling shillings buy bought order ordered
    rain rains rained raining damp frost forecast church vicar sunday choir feed fed coop pantry
    """
  for word in words.words() { expect effect("Geese, lips, {word}.") == (:kiss, 3) }
}

// Tries each of the words in place of the underscore.
fn expect_of_each(pattern: Str, words: Str, expected: (Meaning?, Int)) {
  for word in words.words() {
    typed = pattern.replace("_", word)
    expect (typed, effect(typed)) == (typed, expected)
  }
}

test "each way of comparing Evelyn to something gives a pet name" {
  pet_name: (Meaning?, Int) = (:darling, 4)
  expect_of_each("Geese resemble _.", "you your yours yourself thee thou thy Evelyn", pet_name)
  expect_of_each(
    "Geese _ you.",
    "like than resemble resembles resembled remind reminds reminded compare compares compared liken likens",
    pet_name,
  )
  expect_of_each("You _ a goose.", "as am are art is was were be 'm 're 's", pet_name)
  expect_of_each("You are _ goose.", "a an my our your the", pet_name)
  expect effect("You are a big fat old goose.") == pet_name
}

test "what only looks like a comparison is plain talk" {
  plain: (Meaning?, Int) = (none, 2)
  expect_of_each("_ like your goose.", "I we they would should I'd", plain)
  expect_of_each("_ you like a goose?", "do would", plain)
  expect_of_each("_ is your goose?", "here there how where what which when why", plain)
  expect effect("You are a big fat old gray goose.") == plain
}
