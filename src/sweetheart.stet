// Evelyn, who picks up each stand-in that gets through and answers in kind.
import ./letter { Letter }
import ./phrasebook { fill }
import ./post { Delivery, Post }
import ./subjects { Subject }

pub type Sweetheart { times_used: Map<Text, Int> = Map() }

pub fn Sweetheart.new() -> Sweetheart { Sweetheart {} }

// No line is repeated until the others have been used.
fn Sweetheart.choose(edit self, lines: [Text]) -> Text {
  line = lines.min_by(each => @times_used.get(each) else 0) else panic("a list of lines is empty")
  @times_used.increment(line)
  line
}

// A subject that's still permitted, and that means nothing if there's any such.
fn neutral_subject(post: Post) -> Subject {
  post.aunt.permitted().min_by(subject => {
    (post.code.meaning_of(subject) is not none, post.aunt.suspicion_of(subject))
  }) else panic("Evelyn only writes while there's something to mention")
}

// Evelyn hears of a ban only by seeing the blot, so this may use a word that `received` has just
// had banned. It always mentions a subject, or it would be returned.
pub fn Sweetheart.reply(edit self, received: Delivery, post: Post) -> Letter {
  page = received.inspection.page
  has_arrived = received.inspection.verdict == :passed
  var lines = List<Text>()
  if not has_arrived {
    lines.push(@choose(phrasebook.on_ashes))
  } else if page.sentences.any(sentence => sentence.has_blot()) {
    lines.push(@choose(phrasebook.on_blots))
  }

  for said in received.said {
    lines.push(fill(@choose(phrasebook.answers(said.meaning)), said.subject))
  }

  for new in received.learned {
    lines.push(fill(@choose(phrasebook.welcomes(new.meaning)), new.subject))
  }

  if received.said.is_empty() and received.learned.is_empty() {
    raised = if has_arrived { page.subjects() } else { [] }
    lines.push(fill(@choose(phrasebook.small_talk), raised.first() else neutral_subject(post)))
  }

  lines.push(@choose(phrasebook.closings))
  letter.parse(lines.join(" "))
}
