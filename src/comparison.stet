// Spots a comparison by its grammar, which the chaperone and the sweetheart can both see.
import ./letter { Sentence }
import ./word_lists { word_set }

const likening_words = word_set("""
  than resemble resembles resembled remind reminds reminded compare compares compared liken likens
  """)

const being_words = word_set("am are art is was were be m re s")  // The last three follow a '.
const articles = word_set("a an my our your the")
const leads_to_plain_talk = word_set("here there how where what which when why")
const likers = word_set("i we they would should d")

// Every word that a rule in this file reads has to be here, so that it can't become a subject.
pub fn looks_for(key: Str) -> Bool {
  likening_words.has(key)
    or being_words.has(key)
    or articles.has(key)
    or leads_to_plain_talk.has(key)
    or likers.has(key)
    or key is "like" | "as" | "do" | "you"
}

// Tells "you are like a turnip" from "I like turnips" and "would you like a turnip".
fn is_verb_like(sentence: Sentence, at: Int) -> Bool {
  if key_at(sentence, at - 1) != "you" { return likers.has(key_at(sentence, at - 1)) }
  key_at(sentence, at - 2) is "do" | "would" or key_at(sentence, at + 1) is not "a" | "an"
}

// This is empty beyond either end of the sentence, and for the letters of "a.m." and "p.m.", which
// would pass for an article and for the verb in "I'm".
fn key_at(sentence: Sentence, at: Int) -> Str {
  if sentence.words.get(at) is some(word) and word.kind is not :time { word.key } else { "" }
}

// Finds "round as a turnip" and "you are my own dear turnip", but not "how is my turnip".
fn links_to_subject(sentence: Sentence, at: Size) -> Bool {
  link = key_at(sentence, at)
  if link != "as" and not being_words.has(link) { return false }
  if link != "as" and link != "be" and at == 0 { return false }  // It's a question.
  if leads_to_plain_talk.has(key_at(sentence, at - 1)) { return false }

  articles.has(key_at(sentence, at + 1))
    and sentence.words[at + 2..].first_items(4).any(word => word.kind is :subject(_))
}

pub fn is_comparison(sentence: Sentence) -> Bool {
  if sentence.words.count(word => word.key == "as") >= 2 { return true }
  for at, word in sentence.words {
    if likening_words.has(word.key) { return true }
    if word.key == "like" and not is_verb_like(sentence, at) { return true }

    if links_to_subject(sentence, at) { return true }
  }

  false
}
