// Turns the game into lines of text. The tables come last, where they're in sight of the prompt.
import unicode
import unicode/wrapping
import ./chaperone { Ban }
import ./courtship { Wish }
import ./diary { Diary, Entry }
import ./game { Game, Round }
import ./letter { Letter }
import ./lexicon { Lexicon }
import ./meanings { Meaning }
import ./narration
import ./post { Delivery, Post }
import ./subjects { Subject, Topic }
import ./swap { Refusal, Swap }

const width = 78

pub type Screen { pub readonly lines: List<Text> = [] }

pub fn Screen.new() -> Screen { Screen {} }

// Begins with `label`, and lines up the rest of the text below where it started.
fn Screen.wrap(edit self, label: Str, text: Str) {
  indent = label.char_count()
  rows = wrapping.at_spaces(text, F64(width - indent), word => F64(unicode.display_width(word)))
  for at, row in rows {
    @lines.push(if at == 0 { "{label}{row}" } else { " ".repeat(indent) + row })
  }
}

fn Screen.gap(edit self) { @lines.push("") }

pub fn Screen.paragraph(edit self, text: Str) {
  @gap()
  @wrap("", text)
}

fn Screen.heading(edit self, title: Str) {
  @gap()
  @lines.push(unicode.pad_end("── {title} ", width, '─'))
}

fn Screen.note(edit self, text: Str) { @wrap("  * ", text) }

fn shouted(meaning: Meaning) -> Text { meaning.singular.upper_ascii() }

fn ban_notice(ban: Ban, lexicon: Lexicon) -> Text {
  reason = if ban.through is some(other) {
    ", for being too near \"{lexicon.singular(other)}\""
  } else {
    ""
  }

  "Aunt Honoria blushes, and bans \"{lexicon.singular(ban.subject)}\"{reason}."
}

// Tells the player why a letter that arrived did less than they may have hoped.
fn disappointment(sent: Delivery, post: Post) -> Text? {
  if sent.inspection.verdict != :passed { return none }
  for sentence in sent.inspection.page.sentences {
    if not sentence.has_blot() { continue }
    for subject in sentence.subjects() {
      if post.code.meaning_of(subject) is none {
        word = post.lexicon.singular(subject)
        return "With a blot in its sentence, \"{word}\" is left meaning only itself."
      }
    }
  }

  if sent.said.is_empty() and sent.learned.is_empty() {
    "Evelyn takes this at face value."
  } else {
    none
  }
}

fn Screen.delivery(
  edit self,
  title: Str,
  delivery: Delivery,
  lexicon: Lexicon,
  remark: Text? = none,
  postscript: Letter? = none,
) {
  @heading(title)
  @wrap("  ", delivery.inspection.page.text())
  if postscript is some(added) {
    @gap()
    @wrap("  ", added.text())
  }

  if delivery.gloss is some(gloss) {
    @gap()
    @wrap("  That is: ", gloss)
  }

  var notes = List<Text>()
  match delivery.inspection.verdict {
    :passed => {}
    :returned => notes.push(
      "Returned: it mentions nothing on Aunt Honoria's list of subjects. {narration.swapping}"
    )
    :burned => notes.push("Aunt Honoria carries this one to the fire with the tongs.")
  }

  for new in delivery.learned {
    word = lexicon.singular(new.subject)
    notes.push("Between you two, \"{word}\" now means {shouted(new.meaning)}.")
  }

  if remark is some(text) { notes.push(text) }
  notes.append(delivery.inspection.findings.bans.map(ban => ban_notice(ban, lexicon)))
  if not notes.is_empty() { @gap() }
  for note in notes { @note(note) }
}

fn Screen.entry(edit self, entry: Entry) {
  @heading("Aunt Honoria's diary: {entry.day}")
  for at, text in entry.paragraphs {
    if at > 0 { @gap() }
    @wrap("  ", text)
  }
}

fn marked(post: Post, subject: Subject) -> Text {
  word = post.lexicon.singular(subject)
  match post.aunt.standing(subject) {
    :innocent => "{word}"
    :noticed => "{word}?"
    :suspect => "{word}??"
    :banned => "█".repeat(word.size)
  }
}

fn Screen.subjects(edit self, post: Post) {
  @heading("Left to mention: {post.aunt.permitted().size} of {Subject.all.size}")
  for topic in Topic.all {
    cells = topic.subjects().map(subject => unicode.pad_end(marked(post, subject), 13))
    @lines.push("  {topic.title.pad_end(16)}{cells.join("").trim_end()}")
  }
}

fn Screen.stand_ins(edit self, post: Post, meaning: Meaning) {
  usable = post.usable(meaning).map(subject => marked(post, subject))
  words = if not usable.is_empty() {
    usable.join(", ")
  } else if post.free_subjects().is_empty() {
    "no word is left for it"
  } else {
    "needs a word: {narration.hint(meaning)}"
  }

  @wrap("  {shouted(meaning).pad_end(9)}", words)
}

fn Screen.prompt(edit self, game: Game) {
  @subjects(game.post)
  if game.courtship.wish() is some(wish) {
    @paragraph(
      "Evelyn hopes {wish.hope} ({Int(wish) + 1} of {Wish.all.size}). In one letter, send:"
    )
    for meaning in wish.meanings() { @stand_ins(game.post, meaning) }
  } else {
    @paragraph("You are engaged. It only remains to make her blush at the rest.")
  }

  if game.is_short_of_words() { @paragraph("Too few words are left for an engagement.") }
  @invite()
}

pub fn Screen.invite(edit self) { @paragraph("Your letter:") }

pub fn Screen.help(edit self) {
  @heading("How to go about it")
  for at, (topic, text) in narration.advice {
    if at > 0 { @gap() }
    @wrap("  {topic.pad_end(13)}", text)
  }
}

pub fn Screen.code(edit self, post: Post) {
  @heading("Between you two")
  for meaning in Meaning.all { @stand_ins(post, meaning) }
}

pub fn Screen.diary(edit self, diary: Diary) {
  if diary.entries.is_empty() { @paragraph("Aunt Honoria has nothing to record, so far.") }
  for entry in diary.entries { @entry(entry) }
}

// `game` is as the swap has left it.
pub fn Screen.swap(edit self, made: Swap, game: Game) {
  @paragraph(
    "\"{made.noun.singular}\" ({made.noun.plural}) takes the place of \"{made.replaced}\"."
  )
  @prompt(game)
}

pub fn Screen.refusal(edit self, refusal: Refusal) {
  @paragraph(narration.refused(refusal))
  @invite()
}

pub fn Screen.opening(game: Game) -> Screen {
  var screen = Screen { lines: [narration.title] }
  for text in narration.opening { screen.paragraph(text) }
  screen.prompt(game)
  screen
}

pub fn Screen.farewell() -> Screen {
  var screen = Screen()
  screen.paragraph(narration.farewell)
  screen
}

// `game` is as the round has left it.
pub fn Screen.round(edit self, round: Round, game: Game) {
  @delivery(
    "Your letter, as it leaves her hands",
    round.sent,
    game.post.lexicon,
    disappointment(round.sent, game.post),
  )
  if round.granted is some(wish) { @paragraph(narration.granted(wish)) }
  if round.reply is some(reply) {
    @delivery("Evelyn's reply", reply, game.post.lexicon, postscript: round.postscript)
  }

  if round.entry is some(entry) { @entry(entry) }

  ending = game.ending() else return @prompt(game)
  @heading("Nothing left to mention")
  for text in narration.closing(ending) { @paragraph(text) }
  @paragraph("THE END")
}
