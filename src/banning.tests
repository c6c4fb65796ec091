// What a ban does to the letters that follow it, from the typed line to the printed text.
import ./game { Game }
import ./helpers { shown, wearing_out }
import ./subjects { Subject }

// These are written out, so that they share nothing with the game's own table. Each row has the
// singular, the plural and any careless plural.
const spellings: List<Text> = [
  "turnip turnips",
  "parsnip parsnips",
  "cabbage cabbages",
  "potato potatoes potatos",
  "umbrella umbrellas",
  "puddle puddles",
  "cloud clouds",
  "barometer barometers",
  "galosh galoshes galoshs",
  "scarf scarves scarfs",
  "button buttons",
  "mitten mittens",
  "kettle kettles",
  "spoon spoons",
  "muffin muffins",
  "loaf loaves loafs",
  "hymn hymns",
  "sermon sermons",
  "hassock hassocks",
  "curate curates",
  "goose geese gooses",
  "hen hens",
  "egg eggs",
  "feather feathers",
]

expect spellings.size == Subject.all.size

fn blot(word: Str) -> Text { "█".repeat(word.size) }

test "a ban on any form of a word strikes all its forms, and no other subject's" {
  row = each(spellings)
  forms = row.words().list()
  everything = spellings.join(" ")
  struck = everything.words().map(word => if forms.has(word) { blot(word) } else { "{word}" })
  for form in forms {
    ban = wearing_out([form])
    expect shown(everything, after: ban) == struck.join(" ")
    expect shown(everything.upper_ascii(), after: ban) == struck.join(" ").upper_ascii()
  }
}

test "a word that only resembles a banned one is left alone" {
  row = each(spellings)
  ban = wearing_out([row])
  for form in row.words() {
    typed = "a{form} {form}y {form}ss {form[1..]} {form}{form}"
    expect shown(typed, after: ban) == typed
  }
}

test "Evelyn writes each plural properly, and it's struck once my letter has got it banned" {
  [singular, plural, ..] = each(spellings).words().map(word => "{word}") else panic("a short row")
  var game = Game()
  _ = game.play("My pulse: {singular}.")
  mentions = each(1, 5)
  reply = game.play("{singular} ".repeat(mentions)).reply else panic("Evelyn didn't reply")
  written = if mentions == 1 { plural } else { blot(plural) }
  expect reply.inspection.page.text().starts_with("I send you all my {written}, and")
}

test "a banned word is struck beside any kind of apostrophe or quote" {
  mark = each("'", "’", "‘", "`", "′", "＇", "\u{2b9}", "\u{2bb}", "\u{2bc}", "\u{2c8}", "\u{2ee}")
  expect shown("The hen{mark}s {mark}hens{mark}", after: wearing_out(["hen"]))
    == "The ███{mark}s {mark}████{mark}".replace("＇", "'")
}

fn lined(text: Str, line: Str) -> Text { text.chars.map(c => "{c}{line}").join("") }

test "underlining neither hides a banned word, nor finds one in an innocent word" {
  line = each("\u{332}", "\u{333}", "\u{335}", "\u{336}")
  ban = wearing_out(["hen"])
  expect shown(lined("hens", line), after: ban) == "████"
  expect shown("{lined("t", line)}hen", after: ban) == "then"
}

test "a slash through each letter, or a bar under it, is like underlining" {
  ban = wearing_out(["hen"])
  expect shown(lined("hens", each("\u{337}", "\u{331}")), after: ban) == "████"
  expect shown("t\u{337}hen", after: ban) == "then"
}

test "a symbol neither hides a banned word nor changes a number" {
  expect shown("hen™ №hen 1½ eggs", after: wearing_out(["hen"])) == "███™ №███ 1½ eggs"
}

test "a disguised spelling is another word, to both readers" {
  typed = "An egg, and my {each("h e n", "hén")}."
  expect shown(typed, after: wearing_out(["hen"])) == typed

  var game = Game()
  _ = game.play("You are a hen.")
  expect game.play(typed).sent.said.is_empty()
}
