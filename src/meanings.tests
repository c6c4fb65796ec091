// The proofs take the hints as given. So they are written out again here, and each is tried in a
// letter.
import ./helpers { effect, parse, taught }

table hints(meaning: Meaning, is_warm: Bool) -> Str {
  :darling | true  => "dear dearest sweet sweetest precious pet angel eyes smile beautiful lovely handsome"
  :darling | false => "face favorite"
  :longing | true  => "lonely sleepless"
  :longing | false => "absence empty apart"
  :love    | true  => "heart hearts soul bosom breast devotion devoted fond fondly"
  :love    | false => "pulse beats ribs"
  :kiss    | true  => "lips lip mouth cheek cheeks"
  :kiss    | false => "mistletoe breath"
  :embrace | true  => "arms waist"
  :embrace | false => "held"
  :tryst   | true  => "midnight moonlight moonlit secret secretly alone"
  :tryst   | false => "gate dusk orchard"
  :wedding | true  => "altar aisle bride groom veil forever husband wife"
  :wedding | false => "ring finger banns rice"
}

test "each hint gives its own meaning, and only a warm one costs more" {
  meaning = each(Meaning.all)
  is_warm = each(true, false)
  for hint in hints(meaning, is_warm).words() {
    expect effect("Geese, {hint}.") == (meaning, if is_warm { 4 } else { 2 })
  }
}

test "every cue is a word that can get through, and has its own meaning" {
  meaning = each(Meaning.all)
  for cue in cues(meaning).words() {
    expect parse(cue).sentences[0].words[0].kind == :ordinary
    expect taught("Geese, {cue}.") == [(:goose, meaning)]
  }
}
