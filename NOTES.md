# Notes

## Rules that must always hold
1. A banned word never gets through in a later letter, mine or Evelyn's, in the singular or the plural. No innocent word is struck with it.
2. Aunt Honoria judges only what's on the page. Neither what she makes of a sentence, nor where it ends, depends on a private meaning.
3. Evelyn understands a stand-in from the letter after its introduction has got through, never sooner, and then always. It keeps its first meaning.
4. Aunt Honoria never forgets: her suspicion never falls, and no ban is lifted.
5. Careful writing can win, and no game gets stuck short of an ending.
6. Evelyn and Aunt Honoria agree on where a sentence ends. Addressing Evelyn in the middle of one doesn't cut it in two, and nor do the titles *Mr., Mrs., Dr., St.* and *Rev.*
7. A sentence with a blot in it introduces nothing.
8. Each hinting verb means the same, and costs the same, in every form.
9. *Love, kiss, embrace, caress, adore, desire, marry* and *elope* are struck in their plain, -s, past and -ing forms, and each counts toward burning a letter.
10. A wish is granted only by stand-ins that got through, and the screen shows just what Evelyn understood.
11. Once I'm told that too few words are left, I'm told so at every later prompt, and that game never ends in an engagement.
12. A swap changes only how one subject is spelled, and a refused one changes nothing. No spelling ever belongs to two places in the table in one game, and every rule here holds for my own words too.
13. A postscript quotes only a sentence of mine that arrived, and changes no suspicion, ban, meaning or wish, then or later.
14. A postscript or a "That is:" text has the whole of each sentence that it gives, and no part of any other.

## Other rules that a player would notice
SPEC.md and README.md give the rest.

### Words
- A word is a run of letters, and no kind of apostrophe is a letter. Symbols and numerals such as "™" and "½" stay as they are, and are no part of a word. A subject's spellings are its singular, its plural, and its singular with an *s*.
- Fancy letters and stops, such as "ｈ", "ⓗ" and "…", are read and printed as plain ones. Invisible and control characters are dropped, and so is every mark on a Latin letter, unless it makes an accented letter. An arrow key's code leaves "[D", which disguises a word typed straight after it.
- Only Aunt Honoria makes blots. A typed █ is printed as #, and is only punctuation.

### Where a sentence ends
- **Stops.** A sentence ends at `.`, `!`, `?` or `;`, even after an initial or "21st". The point in a number, such as "3.30" or " .5", ends nothing. Nor does the period directly after one of the five short titles, in any capitals, though a further stop does.
- **Greetings.** A comma, colon, dash or hyphen after a name ends a greeting, if every earlier word of the sentence fits one, even with commas between.
  - The name is "Evelyn", or any subject, even a banned one, with an endearment and only spaces before it.
  - An endearment is any hint of DARLING, even *eyes, smile* or *face*. "Darling" itself is improper, and isn't one.
  - The words that fit are endearments, improper words, and *to, oh, hello, my, own, very, most* and *and*. So "Dear Miss Evelyn," and "Good morning, dear Evelyn," aren't greetings, and their "dear" is a hint for the words that follow.
- **Times.** A time is "a.m." or "p.m.", in any capitals, with both periods and no space inside. Its first period ends nothing. Its second ends a sentence only if there's no next word, or that was typed with a capital, even one that's then struck. A further stop always does.
  - By rule 6, that capital ends nothing if it follows a comma, colon or dash and begins an address. An address is any titles or words that fit a greeting, then "Evelyn", and then a comma, colon, dash or stop, or the letter's end.

### Hints and comparisons
- These verbs hint in their plain, -s, past and -ing forms: *miss, ache, yearn, pine, sigh* and *dream* at LONGING, *cherish* at LOVE, *peck* at KISS, *hug, clasp, squeeze, hold* and *wrap* at EMBRACE, *meet* at TRYST, and *vow* at WEDDING. All are warm but *peck, hold, wrap* and *meet*.
- *Long, longs* or *longed* is a warm hint of LONGING if *for* follows it, with only spaces between. Otherwise it's an ordinary word, and "longing" is always improper.
- "Miss", written just so, is a title if a word with a capital follows it, with only spaces between. It's then neither a hint nor a warm word, even if the name is struck.
- Evelyn takes a denial as a blind, so "You are not like a turnip" introduces the turnip.
- The rules for comparisons don't look past Evelyn's name, or past "don't". So "You are, Evelyn, a turnip" isn't a comparison, while "Do you, Evelyn, like turnips?" and "I don't like your hen" are. The letters of a time count as two words that mean nothing, like those of "o'clock".

### Suspicion
- A mention costs 2 points, and 1 more if the word was already in this letter or in the one before. In each sentence, a blot adds 3, a warm word 2, a comparison 2 and another topic's subject 1. A housekeeping word halves those four, rounding up.
- A subject is marked `?` at 5 points and `??` at 10, and is banned at 15. Its relatives get 1 point at `??` and 2 at the ban, which can ban them in turn. Relatives are the rest of its topic, and a few associations such as umbrella and galosh.

### Evelyn's replies
- Evelyn may use a word that my last letter got banned, and it's struck. From the next reply on, Evelyn offers a new word for a lost meaning that the current wish needs, one to a letter.
- Small talk costs only its mention and any repeat, unless its fixed wording has one of my words.
- Evelyn passes over a line with any spelling of a word of mine that's in the table, banned or not, even if that means repeating another. If every line for the purpose has one, they take turns. My word can then take the meaning that Evelyn was offering, and it's struck if it's banned.

### Postscripts and "That is:" texts
- A sentence keeps the number or opening mark that begins it, with or without a space. Any numeral makes a number, even "½", and it keeps a sign before it, as in "£3" or "#1". Other marks that have a space after them, such as ":(", go with the sentence before. A number that's left out, anywhere in the letter, takes its own punctuation with it.
- An *a* or *an* is fitted to a meaning only across a space and any opening quotes, brackets, `*` or `_`.
- A postscript is a paragraph of its own, after the signature and before any "That is:" text or notices, and is indented and wrapped like the reply. It adds no stop to my sentence, and leaves no space before the closing quote.
- A wish's first meaning is the first that the prompt lists, whichever word granted the wish. If only Evelyn's sentences have given that meaning, there's no postscript.
- By rule 1, a postscript is struck by the table as it is now. So a word that I've since swapped out is never struck, and one that I've since swapped in can be, even Evelyn's own "have".

### The diary
- The entries run from Monday to Saturday, and then begin again at Monday.
- An entry never names a subject that's banned by then, and a banned word of mine is struck wherever its wording happens to have it. Earlier entries stay as she wrote them. The game's headings, notices, endings and narration are never struck.
- She finds nothing to object to only on a day when she has struck and burned nothing.
- For a word of mine, each place has a second incident and euphemism, which suit its topic and don't describe its original subject. No two words in a game share either, and one of the original 24 always has its own.

### The prompt and the commands
- The prompt is the table of subjects, the current wish and any warning. It follows each letter and each swap that's made, and no refusal, other command or blank line.
- While no permitted subject is without a meaning, a meaning with no permitted stand-in shows "no word is left for it" in place of "needs a word" and its advice, at the prompt and in `/code`.
- The commands also work without their slash, except for `/swap`, which is then a letter. The opening, `/help` and the notice on a returned letter tell of `/swap`.
- The same letters always give the same game.

### Swaps
- A swap works in any capitals, and any number of times. OLD is any spelling of a subject now on the list. It prints `"rose" (roses) takes the place of "parsnip".`, in lower case. The new word is a repeat wherever the old one would be.
- A PLURAL that's typed for one of the original 24 has to be 3 to 12 letters, and is otherwise ignored.
- The refusal is the first of these that applies:
  1. The number of words is wrong, or NEW or PLURAL is outside its limits: "Type /swap OLD NEW, or /swap OLD NEW PLURAL.", and then those limits.
  2. OLD isn't a subject: "That isn't on the list."
  3. OLD is marked, is banned or has a meaning: "It's too late to change that one."
  4. A spelling of NEW is improper: "Aunt Honoria will not hear of it."
  5. A spelling of NEW belongs to another place, or has done in this game. Or it's a command's name, a hint, a form of a hinting verb, the *for* of "long for", a warm or housekeeping word, a way to say *you*, a title, a word that helps to decide a comparison or a greeting, or one of the five halves that README.md lists: "That word is spoken for."
