// What the sweethearts would say if they could, and the words that hint at each thing.

pub table Meaning | singular: Str | plural: Str {
  darling         | "darling"     | "darlings"
  longing         | "longing"     | "longings"
  love            | "love"        | "love"
  kiss            | "kiss"        | "kisses"
  embrace         | "embrace"     | "embraces"
  tryst           | "tryst"       | "trysts"
  wedding         | "wedding"     | "weddings"
}

// The chaperone finds most of these warm. Each row ends with a few that she overlooks.
pub table cues(meaning: Meaning) -> Str {
  :darling => "dear dearest sweet sweetest precious pet angel eyes smile beautiful lovely handsome face favorite"
  :longing => "miss missed ache aches ached aching yearn yearns yearning pine pining sigh sighs sighed dream dreams dreamed dreamt lonely sleepless absence empty apart"
  :love    => "heart hearts soul bosom breast devotion devoted cherish cherished fond fondly pulse beats ribs"
  :kiss    => "lips lip mouth cheek cheeks mistletoe peck breath"
  :embrace => "arms waist hug hugs hugged clasp clasped squeeze squeezed hold holds holding held wrap wrapped"
  :tryst   => "midnight moonlight moonlit secret secretly alone meet meeting gate dusk orchard"
  :wedding => "altar aisle vow vows bride groom veil forever husband wife ring finger banns rice"
}

const meanings_by_cue: Map<Text, Meaning> = index_cues()

fn index_cues() -> Map<Text, Meaning> {
  var index = Map<Text, Meaning>()
  for meaning in Meaning.all {
    for cue in cues(meaning).words() { index[cue] = meaning }
  }

  index
}

// Takes a word in lower case.
pub fn hinted_by(word: Str) -> Meaning? { meanings_by_cue.get(word) }

pub fn is_endearment(word: Str) -> Bool { hinted_by(word) == :darling }
