// The rules for introducing a stand-in, as NOTES.md and README.md give them, for the claims. They
// share only the vocabulary and `is_comparison` with the code that they judge. Keep it so.
part of code

// Whether this is the sentence's first subject that has no meaning yet.
spec fn Code.is_first_new(self, sentence: Sentence, subject: Subject) -> Bool {
  @meaning_of(subject) is none and any at, word in sentence.words {
    word.kind == :subject(subject) and every earlier in 0..at {
      if sentence.words[earlier].kind is :subject(other) { @meaning_of(other) is not none }
    }
  }
}

// The last hint counts, but an endearment counts only if there's no other hint.
spec fn hints_at(sentence: Sentence, meaning: Meaning) -> Bool {
  any at, word in sentence.words {
    hint_in(word) == meaning and every other_at, other in sentence.words {
      if other_at > at or meaning == :darling { hint_in(other) is none | some(:darling) }
    }
  }
}

// Whether the sentence's first stand-in has this meaning.
spec fn Code.passes_on(self, sentence: Sentence, meaning: Meaning) -> Bool {
  any at, word in sentence.words {
    word.kind is :subject(subject) and @meaning_of(subject) == meaning and every earlier in 0..at {
      if sentence.words[earlier].kind is :subject(other) { @meaning_of(other) is none }
    }
  }
}

// A comparison is to the reader only if the sentence has no stand-in.
spec fn Code.likens_to(self, sentence: Sentence, meaning: Meaning) -> Bool {
  if not is_comparison(sentence) { return false }
  if @speaks_in(sentence) { return @passes_on(sentence, meaning) }
  meaning == :darling and any word in sentence.words { second_person.has(word.key) }
}

spec fn has_hint(sentence: Sentence) -> Bool {
  any word in sentence.words { hint_in(word) is not none }
}

spec fn Code.introduces(self, sentence: Sentence, subject: Subject, meaning: Meaning) -> Bool {
  opaque
  (every word in sentence.words { word.kind is not :blot })
    and @is_first_new(sentence, subject)
    and if has_hint(sentence) { hints_at(sentence, meaning) } else { @likens_to(sentence, meaning) }
}

// The code with the stand-in that the sentence introduces, if there is one.
spec fn Code.after_sentence(self, sentence: Sentence) -> Code {
  opaque

  claim every subject: Subject {
    every meaning: Meaning {
      (result.meaning_of(subject) == meaning)
        == (@meaning_of(subject) == meaning or @introduces(sentence, subject, meaning))
    }
  }

  subject = Subject.all.first_where(each => {
    any meaning: Meaning { @introduces(sentence, each, meaning) }
  }) else return self

  var known = self
  known.meanings[Int(subject)] =
    Meaning.all.first_where(each => @introduces(sentence, subject, each))
  known
}

// Each sentence is read by the code that the ones before it have left.
spec fn Code.after_page(self, page: [Sentence]) -> Code {
  claim every subject: Subject {
    result.meaning_of(subject) == @meaning_of(subject)
      or (@meaning_of(subject) is none and any sentence in page { sentence.mentions(subject) })
  }

  last = page.last() else return self
  @after_page(page[..page.size - 1]).after_sentence(last)
}

// Whether `after` is what a reader who knew `before` knows from reading `page`.
pub spec fn has_learned(before: Code, after: Code, page: [Sentence]) -> Bool {
  keeps_meanings(before, after) and after == before.after_page(page)
}

pub spec fn keeps_meanings(before: Code, after: Code) -> Bool {
  every subject: Subject {
    if before.meaning_of(subject) is some(meaning) { after.meaning_of(subject) == meaning }
  }
}

// Whether these are just the stand-ins that `after` has and `before` hasn't.
pub spec fn are_new(learned: [Lesson], before: Code, after: Code) -> Bool {
  (every new in learned {
    before.meaning_of(new.subject) is none and after.meaning_of(new.subject) == new.meaning
  })
    and every subject: Subject {
      after.meaning_of(subject) == before.meaning_of(subject)
        or any new in learned { new.subject == subject }
    }
}

// Whether this sentence of a page is the one that gives the subject this meaning.
pub spec fn Code.gives(
  self,
  page: [Sentence],
  at: Int,
  subject: Subject,
  meaning: Meaning,
) -> Bool {
  opaque
  0 <= at < page.size and @after_page(page[..at]).introduces(page[at], subject, meaning)
}

// Whether these are just the page's sentences that give a word a meaning, in order.
pub spec fn Code.finds_lessons(self, learned: [Lesson], page: [Sentence]) -> Bool {
  (every new in learned {
    new.at < page.size and @gives(page, new.at, new.subject, new.meaning)
  })
    and (every later in 0..learned.size {
      every earlier in 0..later { learned[earlier].at < learned[later].at }
    })
    and every at in 0..page.size {
      every subject: Subject {
        every meaning: Meaning {
          if @gives(page, at, subject, meaning) {
            any new in learned { new.at == at and new.meaning == meaning }
          }
        }
      }
    }
}
