import ./helpers { cost, diary_on, shown, taught }

test "following the screen's advice introduces a stand-in" {
  expect taught("I am missing the kettle.") == [(:kettle, :longing)]
  expect taught("I am sighing for a muffin.") == [(:muffin, :longing)]
  expect taught("I keep dreaming of puddles.") == [(:puddle, :longing)]
  expect taught("I have been hugging the umbrella.") == [(:umbrella, :embrace)]
  expect taught("I met the goose.") == [(:goose, :tryst)]
}

test "the diary complains of a warm verb as it was written, and not of a quiet one" {
  expect diary_on("I keep dreaming of puddles.").contains("\"dreaming\"")
  expect not diary_on("I met the goose.").contains("\"met")
}

test "to long for something is a hint of longing" {
  expect taught("I long for you as a parsnip longs for rain.") == [(:parsnip, :longing)]
  expect taught("I long for the kettle.") == [(:kettle, :longing)]
  expect taught("It was a long sermon.").is_empty()
  expect shown("I am longing for the kettle.") == "I am ███████ for the kettle."
  expect taught("I am longing for the kettle.").is_empty()
}

// These come from the rules in NOTES.md, and the forms from English spelling, so that they share
// nothing with the game's own lists.
table HintingVerb | stem: Str | irregular: Str   | meaning: Meaning | cost: Int {
  miss            | "miss"    | ""               | :longing         | 4
  ache            | "ach"     | ""               | :longing         | 4
  yearn           | "yearn"   | ""               | :longing         | 4
  pine            | "pin"     | ""               | :longing         | 4
  sigh            | "sigh"    | ""               | :longing         | 4
  dream           | "dream"   | "dreamed dreamt" | :longing         | 4
  cherish         | "cherish" | ""               | :love            | 4
  peck            | "peck"    | ""               | :kiss            | 2
  hug             | "hugg"    | ""               | :embrace         | 4
  clasp           | "clasp"   | ""               | :embrace         | 4
  squeeze         | "squeez"  | ""               | :embrace         | 4
  hold            | "hold"    | "held"           | :embrace         | 2
  wrap            | "wrapp"   | ""               | :embrace         | 2
  meet            | "meet"    | "met"            | :tryst           | 2
  vow             | "vow"     | ""               | :wedding         | 4
}

fn HintingVerb.forms(self) -> Text {
  ending = if @name.ends_with("s") or @name.ends_with("sh") { "es" } else { "s" }
  past = if @irregular.is_empty() { "{@stem}ed" } else { "{@irregular}" }
  "{@name} {@name}{ending} {past} {@stem}ing"
}

test "a verb means the same, and costs the same, in every form" {
  verb = each(HintingVerb.all)
  forms = verb.forms()
  for form in forms.words() {
    for typed in ["I {form} the kettle.", "THE KETTLE {form.upper_ascii()}"] {
      expect taught(typed) == [(:kettle, verb.meaning)]
      expect cost(typed) == verb.cost
    }
  }
}

test "\"long for\" is a warm hint in every form" {
  typed = "{each("long", "longs", "longed", "LONG")}{each(" for", " FOR", "  for")} a kettle."
  expect taught(typed) == [(:kettle, :longing)]
  expect cost(typed) == 4
}

test "any other \"long\" is an ordinary word" {
  rest = each("", " ago", " forgotten", " enough for me", ", for it rained", ". For shame")
  typed = "The sermon {each("long", "longs", "longed")}{rest}"
  expect taught(typed).is_empty()
  expect cost(typed) == 2
}
