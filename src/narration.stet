// The narrator's set pieces.
import ./courtship { Wish }
import ./game { Ending }
import ./meanings { Meaning }
import ./swap { Refusal, max_plural_letters, max_singular_letters, min_letters }

pub const title = "NOTHING LEFT TO MENTION"

pub const opening: List<Text> = [
  "Little Muddock, 1896. You may write to Evelyn as often as you please, on any respectable subject. Evelyn's Aunt Honoria reads every line in both directions, and has sworn to go on doing so for as long as there is anything left that she can mention without blushing.",
  "So get engaged before the words run out. Then run them out.",
  "Each line that you type is one letter. Give an innocent word a private meaning, by comparison (\"You are like a turnip.\") or by context (\"I put the spoon to my lips.\"). In later letters it will speak for you (\"I send you a dozen spoons.\"), until she notices.",
  swapping,
  commands,
]

pub const swapping = "To trade a subject for a word of your own, type /swap OLD NEW."

pub const commands = "You can also type /help, /code, /diary or /quit."

pub const advice: List<(Text, Text)> = [
  (
    "Writing",
    "A letter is one line, of as many sentences as you like. It has to mention a subject on the list. Words such as \"love\" and \"kiss\" are always struck out, and three of them get a letter burned.",
  ),
  (
    "Introducing",
    "Put a new subject in a sentence with a hint of what you mean, or compare it to Evelyn, or to a stand-in that you already have. A sentence with a blot in it introduces nothing. A stand-in speaks from the next letter on, and never changes its meaning.",
  ),
  (
    "Suspicion",
    "She counts every mention, Evelyn's too, and minds repeats. She minds odd company more: a warm word, a comparison, a blot, or a subject from another row. Something sensible in the sentence (boiling, mending, market, rain) halves that. There are hints too quiet for her to hear.",
  ),
  (
    "Bans",
    "A word is marked ? and then ?? before she bans it. Her doubts spread along its row, and to whatever else it reminds her of. She never forgets.",
  ),
  (
    "Swapping",
    "/swap OLD NEW puts a word of your own in place of a subject that has no mark, ban or meaning yet. It takes over her suspicion of the old one. If its plural is irregular, type /swap OLD NEW PLURAL, as in /swap hen mouse mice.",
  ),
  (
    "Commands",
    "/code lists your stand-ins, /diary reads her diary from the start, and /quit ends the game.",
  ),
]

pub fn refused(refusal: Refusal) -> Text {
  match refusal {
    :malformed => "Type /swap OLD NEW, or /swap OLD NEW PLURAL. NEW must be {min_letters} to {max_singular_letters} letters from a to z, and PLURAL {min_letters} to {max_plural_letters}."
    :not_listed => "That isn't on the list."
    :too_late => "It's too late to change that one."
    :improper => "Aunt Honoria will not hear of it."
    :spoken_for => "That word is spoken for."
  }
}

pub table granted(wish: Wish) -> Str {
  :pet_name    => "Evelyn reads it twice, and is no use to anybody for the rest of the morning."
  :missed      => "Evelyn is seen at the window, looking down a road with nothing on it."
  :declaration => "Evelyn says \"Oh,\" and pours the tea into the sugar."
  :first_kiss  => "Evelyn comes down to dinner with ink on the upper lip."
  :liberties   => "Evelyn has to go and stand in the larder for a while."
  :rendezvous  => "You have eleven minutes together behind the potting shed, and from habit spend nine of them discussing the weather."
  :proposal    => "Evelyn says yes, aloud, in the middle of family prayers. You are engaged! Now you may be as reckless as you like: leave Aunt Honoria nothing to mention."
}

// How the player might introduce a stand-in.
pub table hint(meaning: Meaning) -> Str {
  :darling => "compare Evelyn to something, or call it dear"
  :longing => "miss something, or sigh for it, or dream of it"
  :love    => "put something next to your heart, or your soul"
  :kiss    => "bring something near a cheek, or your lips"
  :embrace => "hold something, or take it in your arms"
  :tryst   => "meet something at the gate, or at midnight"
  :wedding => "bring something to the altar, or give it a ring"
}

pub fn closing(ending: Ending) -> List<Text> {
  match ending {
    :engaged => [
      "Aunt Honoria opens her mouth at breakfast, goes through everything that she might say, and lays down her pen. The next letter comes with its seal unbroken.",
      "\"She has given up! We may say anything we like, in plain English, and I have sat here an hour and find that plain English is not nearly strong enough. Come on Saturday. Bring vegetables. Evelyn.\"",
      "You are married in June. Nobody can understand why the aunt has to be helped from the church when it comes on to rain and the umbrellas go up.",
    ]
    :unfinished => [
      "There being no respectable subject left, Aunt Honoria declares the correspondence closed, and takes Evelyn to Harrogate for her nerves.",
      "Evelyn knows that you love, but you never did get as far as asking. In the autumn a parcel comes, with no letter in it. It is a turnip. You begin looking up trains.",
    ]
    :unspoken => [
      "There being no respectable subject left, Aunt Honoria declares the correspondence closed.",
      "Evelyn keeps your letters in a hatbox, and will always wonder what you were trying to say. The only heart that you have thoroughly disturbed is the aunt's.",
    ]
  }
}

pub const farewell =
  "You lay down your pen. Aunt Honoria is surprised to find herself listening for the post."
