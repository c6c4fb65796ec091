// Evelyn, who picks up each stand-in that gets through and answers in kind.
import ./letter { Letter }
import ./lexicon { Lexicon }
import ./meanings { Meaning }
import ./parser
import ./phrasebook { fill }
import ./post { Delivery, Post }
import ./subjects { Subject }

pub type Sweetheart { times_used: Map<Text, Int> = Map() }

pub fn Sweetheart.new() -> Sweetheart { Sweetheart {} }

// No line has an original subject in its fixed wording, so any subject there is the player's.
fn has_players_word(line: Str, lexicon: Lexicon) -> Bool {
  not parser.parse(phrasebook.fixed_wording(line), lexicon).subjects().is_empty()
}

// A line with one of the player's words is a last resort. Otherwise, no line is repeated until the
// others have been used.
fn Sweetheart.choose(edit self, lines: [Text], lexicon: Lexicon) -> Text {
  line = lines.min_by(each => {
    (has_players_word(each, lexicon), @times_used.get(each) else 0)
  }) else panic("a list of lines is empty")

  @times_used.increment(line)
  line
}

fn Sweetheart.mention(edit self, lines: [Text], subject: Subject, lexicon: Lexicon) -> Text {
  fill(@choose(lines, lexicon), subject, lexicon)
}

// A subject that's still permitted, and that means nothing if there's any such.
fn neutral_subject(post: Post) -> Subject {
  post.aunt.permitted().min_by(subject => {
    (post.code.meaning_of(subject) is not none, post.aunt.suspicion_of(subject))
  }) else panic("Evelyn only writes while there's something to mention")
}

// Whether every word for a meaning was banned before this letter. Evelyn never says a thing first.
fn is_lost(meaning: Meaning, received: Delivery, post: Post) -> Bool {
  words = post.code.stand_ins_for(meaning)
  is_news = received.inspection.findings.bans.any(ban => words.has(ban.subject))
  not words.is_empty() and post.usable(meaning).is_empty() and not is_news
}

// Proposes a new word for one of the wanted meanings that has lost its own.
fn Sweetheart.offer(edit self, wanted: [Meaning], received: Delivery, post: Post) -> Text? {
  meaning = try wanted.first_where(each => is_lost(each, received, post))
  subject = neutral_subject(post)
  if post.code.meaning_of(subject) is not none { return none }
  @mention(phrasebook.offers(meaning), subject, post.lexicon)
}

// Evelyn hears of a ban only by seeing the blot, so this may use a word that `received` has just
// had banned. It always mentions a subject, or it would be returned.
pub fn Sweetheart.reply(edit self, received: Delivery, wanted: [Meaning], post: Post) -> Letter {
  claim result.is_read_by(post.lexicon)

  page = received.inspection.page
  has_arrived = received.inspection.verdict == :passed
  var lines = List<Text>()
  if not has_arrived {
    lines.push(@choose(phrasebook.on_ashes, post.lexicon))
  } else if page.has_blot() {
    lines.push(@choose(phrasebook.on_blots, post.lexicon))
  }

  for said in received.said {
    lines.push(@mention(phrasebook.answers(said.meaning), said.subject, post.lexicon))
  }

  for new in received.learned {
    lines.push(@mention(phrasebook.welcomes(new.meaning), new.subject, post.lexicon))
  }

  if @offer(wanted, received, post) is some(offer) {
    lines.push(offer)
  } else if received.said.is_empty() and received.learned.is_empty() {
    raised = if has_arrived { page.subjects() } else { [] }
    subject = raised.first() else neutral_subject(post)
    lines.push(@mention(phrasebook.small_talk, subject, post.lexicon))
  }

  lines.push(@choose(phrasebook.closings, post.lexicon))
  parser.parse(lines.join(" "), post.lexicon)
}
