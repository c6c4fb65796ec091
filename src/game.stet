// A whole correspondence, a round at a time.
import ./chaperone { Inspection }
import ./code
import ./courtship { Courtship, Wish }
import ./diary { Diary, Entry }
import ./improper_words
import ./keepsakes { Keepsakes }
import ./letter { Letter }
import ./lexicon
import ./meanings { Meaning }
import ./parser
import ./post { Delivery, Post }
import ./subjects { Subject }
import ./swap { Swap }
import ./sweetheart { Sweetheart }

part shortfall

pub type Game {
  pub readonly post: Post,
  pub readonly courtship: Courtship,
  pub readonly diary: Diary,
  evelyn: Sweetheart,
  keepsakes: Keepsakes,
}

pub data Round {
  sent: Delivery,
  granted: Wish?,
  reply: Delivery?,     // none if the letter was returned, or left Evelyn nothing to mention
  postscript: Letter?,  // the end of the reply, if it has one
  entry: Entry?,        // none if the letter was returned
}

pub type Ending = engaged | unfinished | unspoken

pub fn Game.new() -> Game {
  // The claims on a round say only what changes, so this one says where it all starts.
  claim result.courtship.granted == 0
  claim every subject: Subject {
    result.post.code.meaning_of(subject) is none and result.post.aunt.suspicion_of(subject) == 0
  }

  claim every subject: Subject {
    result.post.lexicon.singular(subject) == subject.name
      and result.post.lexicon.plural(subject) == subject.plural
  }

  claim every meaning: Meaning { result.keepsakes.sentence_for(meaning) is none }

  Game {
    post: Post(),
    courtship: Courtship(),
    diary: Diary(),
    evelyn: Sweetheart(),
    keepsakes: Keepsakes(),
  }
}

// This is none while there's something left to mention.
pub fn Game.ending(self) -> Ending? {
  claim (result is not none) == every subject: Subject { @post.aunt.has_banned(subject) }
  claim if result is some(ending) {
    (ending == :engaged) == (@courtship.granted >= 7)
      and (ending == :unspoken) == (@courtship.granted < 3)
  }

  claim if @shortfall() > 0 { result != :engaged }

  if not @post.aunt.permitted().is_empty() { return none }
  if @courtship.wish() is none { return :engaged }
  if @courtship.granted > Int(Wish.declaration) { :unfinished } else { :unspoken }
}

// Whether too few words are left for an engagement. This only counts them, so a game can be lost
// without it.
pub fn Game.is_short_of_words(self) -> Bool {
  claim result == (@shortfall() > 0)

  lacking = Meaning.all.count(meaning => {
    @courtship.still_needs(meaning) and @post.usable(meaning).is_empty()
  })

  // These tie the two counts to those of the shortfall.
  prove every meaning: Meaning {
    @lacks(meaning) == (@courtship.still_needs(meaning) and @post.usable(meaning).is_empty())
  }

  prove @post.free_subjects().size == Subject.all.count(subject => @is_free(subject))
  lacking > @post.free_subjects().size
}

// Takes the words after "/swap", in lower case. No day passes.
pub fn Game.swap(edit self, words: [Text]) -> Swap {
  // A swap changes only how one subject is spelled, and a refused one changes nothing.
  claim if fails { identical(self, old self) }
  claim identical(self, Game { ..old self, post: @post })
  claim @post.aunt == old @post.aunt and @post.code == old @post.code
  claim if succeeds {
    (old @post.lexicon).spells(result.subject, words[0])
      and result.noun.singular == words[1]
      and lexicon.is_respelled(old @post.lexicon, @post.lexicon, result.subject, result.noun)
  }

  // No word escapes a mark or a ban, or loses its meaning, and no improper word becomes a subject.
  claim if succeeds {
    @post.aunt.suspicion_of(result.subject) < 5
      and @post.code.meaning_of(result.subject) is none
      and every word: Text {
        if result.noun.is_spelled(word) { not improper_words.has(word) }
      }
  }

  claim @shortfall() == (old self).shortfall()

  proposed = swap.propose(words, @post)
  @post.respell(proposed.subject, proposed.noun)
  proposed
}

spec fn is_banned_after(sent: Delivery, before: Post, subject: Subject) -> Bool {
  before.aunt.has_banned(subject) or chaperone.announces(sent.inspection.findings.bans, subject)
}

spec fn teaches(inspection: Inspection, before: Post, after: Post) -> Bool {
  if inspection.verdict != :passed { return after.code == before.code }
  code.has_learned(before.code, after.code, inspection.page.sentences)
}

// Whether a letter arrives with a permitted word on its page that already had this meaning.
spec fn gets_across(inspection: Inspection, before: Post, meaning: Meaning) -> Bool {
  inspection.verdict == :passed and any subject: Subject {
    inspection.page.mentions(subject)
      and before.code.meaning_of(subject) == meaning
      and not before.aunt.has_banned(subject)
  }
}

pub fn Game.play(edit self, typed: Str) -> Round {
  claim terminates
  claim chaperone.forgets_nothing(old @post.aunt, @post.aunt)
  claim code.keeps_meanings(old @post.code, @post.code)
  claim identical(@post.lexicon, old @post.lexicon)

  // My letter loses its banned and improper words, and no others.
  claim chaperone.is_struck(
    result.sent.inspection.page,
    parser.parse(typed, @post.lexicon),
    old @post.aunt,
  )
  claim every subject: Subject {
    if (old @post.aunt).has_banned(subject) {
      not result.sent.inspection.page.shows(subject, @post.lexicon)
    }
  }

  // So does the reply, in which the words that my letter has just had banned are struck too.
  claim if result.reply is some(reply) {
    any Sweetheart.reply(_, _, _, between) returned draft {
      chaperone.are_new_bans(result.sent.inspection.findings.bans, old @post.aunt, between.aunt)
        and chaperone.is_struck(reply.inspection.page, draft, between.aunt)
    }
  }

  claim every subject: Subject {
    if result.reply is some(reply) and is_banned_after(result.sent, old @post, subject) {
      not reply.inspection.page.shows(subject, @post.lexicon)
    }
  }

  // Evelyn answers any letter that isn't returned, while there's something to mention.
  claim chaperone.deserves(parser.parse(typed, @post.lexicon), result.sent.inspection.verdict)
  claim (result.reply is none)
    == (result.sent.inspection.verdict == :returned
      or every subject: Subject { is_banned_after(result.sent, old @post, subject) })

  // The code grows only by what gets through in my letter, and then in the reply.
  claim if result.reply is some(reply) {
    any Sweetheart.reply(_, _, _, between) returned _ {
      teaches(result.sent.inspection, old @post, between)
        and teaches(reply.inspection, between, @post)
    }
  } else {
    teaches(result.sent.inspection, old @post, @post)
  }

  claim if result.sent.gloss is some(gloss) {
    gloss == (old @post.code).as_taken(result.sent.inspection.page)
  }

  // Both deliveries are reported as the post made them, and there are no others.
  claim any Post.send(_, _) returned made { made == result.sent }
  claim if result.reply is some(reply) { last Post.send returned made and made == reply }
  claim Post.send.calls.size == if result.reply is none { 1 } else { 2 }

  // The current wish is granted if my letter says all of it, and the courtship advances in no other
  // way.
  claim every wish: Wish {
    (result.granted == wish)
      == (Int(wish) == old @courtship.granted and every meaning in wish.meanings() {
        gets_across(result.sent.inspection, old @post, meaning)
      })
  }

  claim @courtship.granted == old @courtship.granted + if result.granted is none { 0 } else { 1 }

  // Evelyn keeps my earliest sentence for each meaning, if it arrives, and nothing else.
  claim keepsakes.has_kept(old @keepsakes, @keepsakes, result.sent.inspection, old @post.code)

  // A postscript quotes what she had kept before this letter, and loses the same words as its
  // reply.
  claim (result.postscript is not none)
    == (result.reply is not none
      and result.granted is some(wish)
      and (old @keepsakes).sentence_for(wish.meanings()[0]) is not none)
  claim if result.postscript is some(postscript) and result.granted is some(wish) {
    any Sweetheart.reply(_, _, _, between) returned _ {
      (old @keepsakes).is_quoted_in(postscript, wish, between)
    }
  }

  claim every subject: Subject {
    if result.postscript is some(postscript) and is_banned_after(result.sent, old @post, subject) {
      not postscript.shows(subject, @post.lexicon)
    }
  }

  // A shortage of words is never made up, so the warning is final.
  claim @shortfall() >= (old self).shortfall()

  sent = @post.send(parser.parse(typed, @post.lexicon))
  if sent.inspection.verdict == :returned {
    return Round { sent, granted: none, reply: none, postscript: none, entry: none }
  }

  heard = sent.said.map(said => said.meaning)

  // This ties what Evelyn hears to the page.
  prove every meaning: Meaning {
    heard.has(meaning) == gets_across(sent.inspection, old @post, meaning)
  }

  granted = @courtship.hear(heard)
  var reply: Delivery? = none, postscript: Letter? = none
  var inspections: List<Inspection> = [sent.inspection]
  if @ending() is none {
    if granted is some(wish) { postscript = @keepsakes.postscript(wish, @post) }
    delivery = @post.send(@evelyn.reply(sent, @courtship.wanted(), @post))
    inspections.push(delivery.inspection)
    reply = delivery
  }

  // Evelyn quotes only an earlier letter, so this comes after the postscript.
  @keepsakes.keep(sent)
  entry = @diary.write(inspections, @post.aunt, @post.lexicon)
  proof shortfall_never_falls(old self, self)
  Round { sent, granted, reply, postscript, entry }
}

// What Evelyn has by heart makes no difference to a round, or to the game that it leaves, but for
// the postscript.
pub fn is_only_a_keepsake(game: Game, other: Keepsakes, typed: Str) -> ProofOnly<Bool> {
  claim result

  var first = game, second = Game { ..game, keepsakes: other }
  one = first.play(typed)
  two = second.play(typed)
  proof_only(
    identical(one, Round { ..two, postscript: one.postscript })
      and identical(first, Game { ..second, keepsakes: first.keepsakes })
  )
}
