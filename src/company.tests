// The proofs take these words as given, so they are written out again here. The warm words that are
// also hints are in meanings.tests and verbs.tests.
import ./helpers { effect }

test "some words are warm, and hint at nothing" {
  for word in "tender tenderly tremble trembles trembling blush blushes pillow bed".words() {
    expect effect("Geese, {word}.") == (none, 4)
  }
}

test "each housekeeping word halves the oddness, and leaves the meaning" {
  words = """
    boil boils boiled boiling stew stewed peel peeled bake baked roast roasted soup supper breakfast
    mend mends mended mending darn darned knit knitted wash washed polish polished dust dusted scrub
    scrubbed market grocer price prices penny pence shilling shillings buy bought order ordered
    rain rains rained raining damp frost forecast church vicar sunday choir feed fed coop pantry
    """
  for word in words.words() { expect effect("Geese, lips, {word}.") == (:kiss, 3) }
}
