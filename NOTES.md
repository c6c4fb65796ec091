# Notes

## Rules that must always hold
1. A banned word never gets through in a later letter, mine or my sweetheart's, in the singular or the plural. No innocent word is struck with it.
2. The chaperone judges only what's on the page. What we privately mean by a word makes no difference to her.
3. My sweetheart understands a stand-in only after its introduction has got through, and then always does.
4. A stand-in never changes its meaning behind my back.
5. The chaperone never forgets: her suspicion never falls, and no ban is lifted.
6. Careful writing can win, and no game gets stuck short of an ending.
7. Addressing Evelyn in the middle of a sentence, or giving somebody one of the titles *Mr., Mrs., Dr., St.* and *Rev.*, doesn't cut my sentence in two.
8. Evelyn and Aunt Honoria agree on where a sentence ends, and a sentence with a blot in it introduces nothing.
9. Each hinting verb means the same, and costs the same, in every form.
10. A wish is granted only by stand-ins that got through, and the screen shows just what Evelyn understood.
11. Once I'm told that too few words are left, I'm told so at every later prompt, and that game never ends in an engagement.
12. *Love, kiss, embrace, caress, adore, desire, marry* and *elope* are struck in their plain, -s, past and -ing forms, and each counts toward burning a letter.
13. A swap changes only how one subject is spelled, and a refused one changes nothing.
14. No spelling ever belongs to two places in the table in one game.
15. Every rule here holds for my own words, as it does for the original subjects.
16. A postscript changes no suspicion, ban, meaning or wish, then or later.
17. Evelyn quotes only a sentence of mine that arrived.
18. Where a sentence ends, and what Aunt Honoria makes of it, never depends on a private meaning.
19. A word keeps its first meaning, and speaks only from the next letter on.
20. A postscript or a "That is:" text has the whole of each sentence that it gives, and no part of any other.

## Other rules that a player would notice
- The respectable subjects are the words now in the 24 places of the table that the player is shown. Only those can be stand-ins, or come under suspicion.
- A game ends when every subject is banned, and it's won if the sweethearts are engaged by then.
- The letter that gets a word banned still carries it. The reply to that letter doesn't.
- A letter with no subject from the list is returned, and costs nothing.
- Improper words, such as "love" and "kiss", are always struck. A letter with three of them is burned: Evelyn learns nothing from it, but the chaperone counts it.
- A sentence ends at `.`, `!`, `?` or `;`, or after a greeting. The point in a number, such as "3.30" or " .5", ends nothing.
- A word is a run of letters, and no kind of apostrophe is a letter. Invisible and control characters are dropped, and so is every mark on a Latin letter, such as an underline or a slash, unless it makes an accented letter.
- Fancy letters and stops, such as "ｈ", "ⓗ" and "…", are read and printed as plain ones. Symbols and numerals such as "™" and "½" stay as they are, and are no part of a word.
- A disguised spelling is another word, which isn't struck and says nothing to Evelyn. That goes for "h e n", "hén", and a word typed straight after an arrow key, whose code leaves "[Dhen".
- Only the chaperone makes blots. A typed █ is printed as #, and is only punctuation.
- A comma, colon or dash after "Evelyn" ends a greeting. It's a greeting if every earlier word of its sentence is an endearment (a hint of DARLING), an improper word, or one of *to, oh, hello, my, own, very, most, and*. A hyphen counts as a dash.
- Any subject, even a banned one, can take the place of "Evelyn" in a greeting, if an endearment comes directly before it, with only spaces between. "Darling" is improper and no endearment, so "My darling turnip," isn't a greeting.
- No other word fits a greeting. "Dear Miss Evelyn," and "Good morning, dear Evelyn," aren't greetings, so their "dear" makes a subject in the words that follow mean DARLING.
- Whatever fits that rule is a greeting, and not an address in the middle of a sentence, even with a comma before "Evelyn". So "My kisses, Evelyn, are like muffins on your lips" is two sentences, and the second introduces muffin.
- Every hint of DARLING is an endearment, even *eyes, smile* and *face*. So "My eyes, Evelyn, are like puddles" begins with a greeting, and introduces nothing.
- The rules for comparisons don't look past Evelyn's name, or past "don't". So "You are, Evelyn, a turnip" isn't a comparison, while "Do you, Evelyn, like turnips?" and "I don't like your hen" are.
- The period directly after *Mr, Mrs, Dr, St* or *Rev*, in any capitals, doesn't end a sentence. A further stop does, and so does the period after a number such as "21st".
- In "a.m." and "p.m.", in any capitals, with both periods and no space inside, the first period ends nothing. The second ends a sentence only if the next word was typed with a capital, even one that's then struck, or there's no next word. A further stop ends it as usual, and so does the period after an initial.
- By rule 7, that capital ends nothing if it follows a comma, colon or dash and addresses Evelyn, as in "at 9 p.m., Evelyn, with the umbrella". An address is any titles or words that fit a greeting, then "Evelyn", and then a comma, colon, dash or stop, or the letter's end.
- The letters of "a.m." and "p.m." never help to make a comparison. They count as two words that mean nothing, like those of "o'clock". Without its periods, "6 am" isn't a time, and its "am" can make a comparison.
- "Miss", written just so, is a title if a word with a capital follows it, with only spaces between. It's then neither a hint nor a warm word, even if the name is struck.
- A sentence introduces at most one stand-in: its first subject that has no meaning yet. Its last hint gives the meaning, and an endearment counts only if there's no other hint.
- In a letter that's passed, mine or Evelyn's, each sentence introduces what it would if the meanings from that letter's earlier sentences were already known. That goes for which subject is new, and for what a comparison passes on.
- These verbs hint in their plain, -s, past and -ing forms: *miss, ache, yearn, pine, sigh* and *dream* at LONGING, *cherish* at LOVE, *peck* at KISS, *hug, clasp, squeeze, hold* and *wrap* at EMBRACE, *meet* at TRYST, and *vow* at WEDDING. All are warm but *peck, hold, wrap* and *meet*.
- *Long, longs* or *longed* is a warm hint of LONGING if *for* follows it, with only spaces between. Otherwise it's an ordinary word, and "longing" is always improper.
- Evelyn takes a denial as a blind, so "You are not like a turnip" introduces the turnip.
- A mention costs 2 points of suspicion, and 1 more if the word was already in this letter or in the one before. In each sentence, a blot adds 3, a warm word 2, a comparison 2 and another topic's subject 1. A housekeeping word halves those four, rounding up.
- A subject is marked `?` at 5 points and `??` at 10, and is banned at 15. Its relatives get 1 point at `??` and 2 at the ban, which can ban them in turn. Relatives are the rest of its topic, and a few associations such as umbrella and galosh.
- In a "That is:" text or a postscript, a number, opening quote or opening bracket that begins a sentence goes with it, with or without a space. Any numeral makes a number, even "½", and it keeps a sign before it, as in "£3" or "#1". Other marks that have a space after them, such as ":(", go with the sentence before.
- Numbers with no word in their sentence belong to no other, at the start, middle or end of a letter. They're left out of postscripts and "That is:" texts, with their own punctuation, though the letter is printed whole. That goes for the "1." of a list, and for a "<3" after the last stop.
- In the "That is:" text, an *a* or *an* is fitted to a meaning only across a space and any opening quotes, brackets, `*` or `_`.
- Evelyn has seven wishes, in order. A letter grants at most one, and has to say all of it.
- A subject is free if it's permitted and has no meaning. While none is, a meaning with no permitted stand-in shows "no word is left for it" in place of "needs a word" and its advice, at the prompt and in `/code`.
- The prompt is the table of subjects and the current wish, which follow each letter and each swap that's made. Any other command or a blank line doesn't repeat it, or its warning that too few words are left.
- Evelyn may use a word that the player's last letter got banned, and it's struck. From the next reply on, Evelyn offers a new word for a lost meaning that the current wish needs, one to a letter.
- Evelyn's small talk costs only its mention and any repeat, unless its fixed wording has one of my words.
- There are three endings: engaged, parted after the declaration, and parted before it.
- A diary entry never names a subject that's banned by then. Earlier entries stay as she wrote them.
- The diary finds nothing to object to only on a day when she has struck and burned nothing.
- The same letters always give the same game. The commands also work without their slash, except for `/swap`, which is then a letter.

### Words of my own
- `/swap OLD NEW` or `/swap OLD NEW PLURAL` works in any capitals, and any number of times. OLD is any spelling of a subject now on the list. It prints `"rose" (roses) takes the place of "parsnip".`, in lower case, and then the whole prompt. No day passes.
- The new word has the old one's place, topic, relatives and suspicion, and is a repeat wherever the old one would be. The old one is then an ordinary word.
- A word's spellings are its singular, its plural, and its singular with an *s*. With no PLURAL, *es* is added after *s, x, z, ch* or *sh*, *y* after a consonant becomes *ies*, and otherwise *s* is added. A word takes *an* just if it begins with *a, e, i, o* or *u*.
- One of the original 24 always has its own plural, incident and euphemism. A PLURAL that's typed for it has to be 3 to 12 letters, and is otherwise ignored.
- A plural that's the same as its singular, such as "sheep", is taken as the singular in the "That is:" text.
- A refusal doesn't repeat the prompt. It's the first of these that applies:
  1. The wrong number of words, a NEW that isn't 3 to 10 letters from a to z, or a PLURAL that isn't 3 to 12: "Type /swap OLD NEW, or /swap OLD NEW PLURAL.", and then those limits.
  2. OLD isn't a subject: "That isn't on the list."
  3. OLD is marked, is banned or has a meaning: "It's too late to change that one."
  4. A spelling of NEW is improper: "Aunt Honoria will not hear of it."
  5. A spelling of NEW belongs to another place, or has done in this game. Or it's a command's name, a hint, a form of a hinting verb, the *for* of "long for", a warm or housekeeping word, a way to say *you*, a title, or a word that helps to decide a comparison or a greeting. Or it's *clock, can, don, haven* or *won*: "That word is spoken for."
- Evelyn passes over a stock line whose fixed wording has any spelling of a word of mine that's in the table, banned or not, even if that means repeating another line. If every line for the purpose has one, they take turns as usual. The word then counts like any mention, so it can take the meaning that Evelyn was offering, and it's struck if it's banned.
- For a word of mine, each place has a second incident and euphemism, which suit its topic and don't describe its original subject. No two words in a game share either.
- A banned word of mine is struck wherever the diary's own wording happens to have it. The headings, the notices, the endings and the narration of a granted wish are never struck or reworded.
- The opening, `/help` and the notice on a returned letter tell of `/swap`. The answer to an unknown command lists only the other four.

### Postscripts
- The reply to a letter that grants a wish ends with `P.S. I have it by heart: "You are like a turnip."` It's a paragraph of its own, after the signature and before any "That is:" text or notices, and is indented and wrapped like the reply. No other reply has one, and with no reply there's none.
- It quotes my earliest sentence, in an earlier letter, that gave a word the first meaning that the prompt lists for the wish. It doesn't matter which word granted the wish. If only Evelyn's sentences have given that meaning, there's no postscript.
- The quotation has my words and capitals, and the punctuation and numbers that a "That is:" text would give the sentence. No stop is added, and no space is left before the closing quote.
- By rule 1, a postscript loses the same banned words as the rest of its reply. That goes by the table as it is now, so a word that I've since swapped out is never struck, and one that I've since swapped in can be. So can Evelyn's own "have".
- A postscript earns no suspicion, makes no later mention a repeat, introduces nothing, and has no part in the "That is:" text or the diary.
