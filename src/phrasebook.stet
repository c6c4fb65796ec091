// Evelyn's lines. Each has to read well twice: with any subject in it, and with that subject's
// meaning. <one> is the singular, <a> is that with its article, and <many> is the plural.
import ./lexicon { Lexicon }
import ./meanings { Meaning }
import ./noun { article_for }
import ./subjects { Subject }

pub fn fill(line: Str, subject: Subject, lexicon: Lexicon) -> Text {
  singular = lexicon.singular(subject)
  line
    .replace("<one>", singular)
    .replace("<a>", "{article_for(singular)} {singular}")
    .replace("<many>", lexicon.plural(subject))
}

// What's left of a line without its subject.
pub fn fixed_wording(line: Str) -> Text {
  line.replace("<one>", "").replace("<a>", "").replace("<many>", "")
}

// For a stand-in that has just been introduced.
pub fn welcomes(meaning: Meaning) -> List<Text> {
  match meaning {
    :darling => [
      "I have been called many things, but never <a>. I find that I answer to it.",
      "If I am to be your <one>, then you must be mine. It is only fair.",
      "I said \"my <one>\" aloud on the stairs, to try it, and had to pretend to cough.",
    ]
    :longing => [
      "So you suffer from <many> too. I had thought it ran only in our family.",
      "I know just the <one> you mean. It comes on at four, when the post has been.",
    ]
    :love => [
      "I have had <a> of my own put by for you since Easter, and not known how to send it.",
      "I never knew that one could come right out and mention <many>. I have had to sit down.",
    ]
    :kiss => [
      "I have never been given <a>, but I have read about them, and should be a quick study.",
      "I see what you mean about <many>. I have been practicing on the back of my hand.",
    ]
    :embrace => [
      "A good stout <one> is just what I have been wanting, these cold evenings.",
      "I believe that <a> needs two people, and should not be hurried.",
    ]
    :tryst => [
      "I have never attended <a>. What does one wear?",
      "I think that <a> could be managed, if the third stair does not creak.",
    ]
    :wedding => [
      "Do you really mean <a>? With everybody looking?",
      "I have been thinking about <many> since the day you fell off the stile.",
    ]
  }
}

// For a stand-in that the player has used.
pub fn answers(meaning: Meaning) -> List<Text> {
  match meaning {
    :darling => [
      "I remain, in all weathers, your own <one>.",
      "I saw my <one> across the street on market day, and walked into the pump.",
      "Of all the <many> in the county I have picked out mine, and shall not look at the rest.",
      "Take care of my <one> for me. I have only the one.",
      "Good night, my <one>. I have written that very small, so that it will keep.",
    ]
    :longing => [
      "I lay awake till three with <a> that I could do nothing about.",
      "The doctor has listened to my <one>, and prescribes sea air.",
      "My <many> have grown so large that I must go through doors sideways.",
      "I put my <one> away in a drawer, but I can hear it in there.",
    ]
    :love => [
      "I send you all my <many>, and have kept none back for the household.",
      "They say that a first <one> never lasts, but mine shows no sign of wear.",
      "I have been reading the poets on <many>, and they do not know the half of it.",
      "Your <one> is safe with me. I take it out and look at it when the house is quiet.",
    ]
    :kiss => [
      "The <one> you sent arrived still warm. I should not object to another.",
      "I enclose two dozen <many>. Kindly return any that you cannot use, in person.",
      "You owe me <a> from Thursday, and I am charging interest.",
      "I have left <a> for you at the foot of this page, just here.",
    ]
    :embrace => [
      "Your last <one> has quite crushed my collar, and I will not have it ironed.",
      "Send more <many>, and tighter.",
      "I am saving up such <a> for you that you had better come in old clothes.",
      "I could stay in <a> of yours until the spring.",
    ]
    :tryst => [
      "As to the <one>, I have oiled the scullery window.",
      "I have been over the ground for our <one>, and advise against the nettles.",
      "I shall bring a lantern to the <one>, and then I shall blow it out.",
    ]
    :wedding => [
      "I should prefer a small <one>, in June, with no relations.",
      "They do a very quick <one> in Scotland, I am told.",
      "Let us have the <one> soon, and explain afterwards.",
    ]
  }
}

// Each introduces a new stand-in, by the same rules as the player's.
pub fn offers(meaning: Meaning) -> List<Text> {
  match meaning {
    :darling => [
      "Since the old name is taken from us, you shall be my sweet <one>.",
      "I have decided that you are like <a>, and will hear no argument.",
    ]
    :longing => [
      "Being forbidden the other thing, I now sigh for <many>.",
      "The house seems empty of everything but <many>.",
    ]
    :love => [
      "My heart has moved house, and may now be found in the <one>.",
      "Lately I find that my pulse quickens for <many>.",
    ]
    :kiss => [
      "I have hung <a> where the mistletoe used to be.",
      "For want of anything better, I have put <a> to my lips.",
    ]
    :embrace => [
      "I have been reduced to holding <a>, and can recommend it.",
      "I went all round the garden with <a> in my arms.",
    ]
    :tryst => [
      "Should you happen by the gate at dusk, ask for <a>.",
      "I hear that <many> are best seen by moonlight.",
    ]
    :wedding => [
      "I have tried <a> on my ring finger, and it will do.",
      "I could walk up an aisle with <a> just as well.",
    ]
  }
}

// For a subject that means only itself. These mustn't introduce it, or put it in odd company.
pub const small_talk: List<Text> = [
  "I have little to report about <many>, though I have looked into it twice.",
  "We have had <a> in the house since Monday. I trust that this is of interest.",
  "I have given the whole morning to <many>, and cannot find anything behind them.",
  "They promise us a good year for <many>. I wish somebody would say something else.",
  "Aunt has read me an article on the <one>. It had four parts.",
]

pub const on_blots: List<Text> = [
  "Yours came with a hole in it, which I have studied against the lamp.",
  "Aunt has been at your letter. I thought the black part especially well put.",
  "We are getting through a great deal of ink here.",
  "I could not make out all of yours, and have supposed the best.",
]

pub const on_ashes: List<Text> = [
  "Nothing came today but a smell of smoke. I hope it was something dreadful.",
  "I saw your letter go up the chimney. It burned a very pretty color.",
]

pub const closings: List<Text> = [
  "Yours respectably, Evelyn.",
  "Yours, within reason, Evelyn.",
  "With every proper sentiment, Evelyn.",
  "In haste, and under supervision, Evelyn.",
  "Aunt sends her regards. Evelyn.",
]

pub fn postscript(sentence: Str) -> Text { "P.S. I have it by heart: \"{sentence}\"" }
