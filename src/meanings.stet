// What the sweethearts would say if they could, and the words that hint at each thing.

pub table Meaning | singular: Str | plural: Str {
  darling         | "darling"     | "darlings"
  longing         | "longing"     | "longings"
  love            | "love"        | "love"
  kiss            | "kiss"        | "kisses"
  embrace         | "embrace"     | "embraces"
  tryst           | "tryst"       | "trysts"
  wedding         | "wedding"     | "weddings"
}

// The hints besides those in verbs.stet. The chaperone finds most of them warm, and any that she
// overlooks come last in their row.
pub table cues(meaning: Meaning) -> Str {
  :darling => "dear dearest sweet sweetest precious pet angel eyes smile beautiful lovely handsome face favorite"
  :longing => "lonely sleepless absence empty apart"
  :love    => "heart hearts soul bosom breast devotion devoted fond fondly pulse beats ribs"
  :kiss    => "lips lip mouth cheek cheeks mistletoe breath"
  :embrace => "arms waist"
  :tryst   => "midnight moonlight moonlit secret secretly alone gate dusk orchard"
  :wedding => "altar aisle bride groom veil forever husband wife ring finger banns rice"
}

const meanings_by_cue: Map<Text, Meaning> = index_cues()

fn index_cues() -> Map<Text, Meaning> {
  var index = Map<Text, Meaning>()
  for meaning in Meaning.all {
    for cue in cues(meaning).words() { index[cue] = meaning }
  }

  index
}

// Takes a word in lower case.
pub fn hinted_by(word: Str) -> Meaning? { meanings_by_cue.get(word) }

pub fn is_endearment(word: Str) -> Bool { hinted_by(word) == :darling }

pub fn looks_for(key: Str) -> Bool { hinted_by(key) is not none }
