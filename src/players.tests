// Players for the tests, who see only what the screen would show them.
import ./game { Game }
import ./meanings { Meaning }

pub type Style =
  | careful   // takes the freshest word, and introduces it quietly
  | poetic    // takes the freshest word, and draws one warm comparison
  | careless  // takes the next word on the list, and gushes

fn introduction(style: Style, word: Str, meaning: Meaning) -> Text {
  cue = meanings.cues(meaning).words().first() else panic("a meaning has no cues")
  match style {
    :careful => "I bought a {word}, and thought: {cue}."
    :poetic => "My {cue} is like a {word}."
    :careless => "My {cue} is like a {word}, oh, such a {word}!"
  }
}

// Says what Evelyn hopes for, or introduces the words for it. With no more to say, it uses up a
// topic.
pub fn next_letter(game: Game, style: Style) -> Text {
  aunt = game.post.aunt
  lexicon = game.post.lexicon
  var fresh = aunt.permitted().filter(subject => game.post.code.meaning_of(subject) is none)
  if style != :careless { fresh.sort_by(subject => Int(aunt.standing(subject))) }

  wanted = game.courtship.wanted()
  missing = wanted.filter(meaning => game.post.usable(meaning).is_empty())
  if wanted.is_empty() or missing.size > fresh.size {
    return aunt.permitted()
      .first_items(4)
      .map(each => "My heart is like a {lexicon.singular(each)}.")
      .join(" ")
  }

  var sentences = List<Text>()
  for at, meaning in missing {
    sentences.push(introduction(style, lexicon.singular(fresh[at]), meaning))
  }

  if missing.is_empty() {
    for meaning in wanted {
      sentences.push("I send {lexicon.plural(game.post.usable(meaning)[0])}.")
    }
  }

  sentences.join(" ")
}

// Returns every letter of a whole game.
pub fn play_out(edit game: Game, style: Style) -> List<Text> {
  var letters = List<Text>()
  while game.ending() is none {
    typed = next_letter(game, style)
    _ = game.play(typed)
    letters.push(typed)
  }

  letters
}
