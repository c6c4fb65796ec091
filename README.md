# Nothing Left to Mention

This is a game of love letters, played in a terminal. You exchange them under a chaperone's eye, using innocent words as endearments until she learns to blush at each of them.

You and Evelyn may write about 24 respectable subjects, such as turnips and umbrellas. Give them private meanings, and get from a pet name to a proposal before Aunt Honoria has banned them all. Her diary records what it does to her. A game takes about fifteen letters.

## Your first two letters
Build the game with the Stet toolchain, and then start it:

    stet build
    tmp/main

Each line that you type is one letter. Begin with this one:

    You are like a turnip. I held the umbrella all evening.

Two of your words now have a private meaning, and Evelyn writes back:

      * Between you two, "turnip" now means DARLING.
      * Between you two, "umbrella" now means EMBRACE.

    ── Evelyn's reply ────────────────────────────────────────────────────────────
      I have been called many things, but never a turnip. I find that I answer to
      it. A good stout umbrella is just what I have been wanting, these cold
      evenings. Yours respectably, Evelyn.

Such a word is called a *stand-in*. Use both of yours in a second letter:

    How is my turnip? I send you an enormous umbrella.

The line after "That is:" shows what Evelyn understands:

    ── Your letter, as it leaves her hands ───────────────────────────────────────
      How is my turnip? I send you an enormous umbrella.

      That is: How is my DARLING? I send you an enormous EMBRACE.

    Evelyn reads it twice, and is no use to anybody for the rest of the morning.

You have granted Evelyn's first wish, which was to be called something. But the table now shows `turnip??` and `umbrella??`, so Aunt Honoria is close to banning both.

## How to play
- **Grant Evelyn's seven wishes,** in order, and you're engaged. A letter grants at most one, and has to say all of it. The prompt tells you which meanings it needs.
- **Introduce a stand-in** by comparing a subject to Evelyn or to an older stand-in, or by putting it in a sentence with a hint such as *lips*, *heart* or *midnight*. It speaks from the next letter on. Only the subjects in the table can be stand-ins, or come under suspicion.
- **Mention a subject** in every letter. A letter with none is returned, which costs nothing and takes no day.
- **Keep it proper.** Words such as *love* and *kiss* are always struck out, which leaves a blot. A letter with three of them is burned, so Evelyn learns nothing from it, though Aunt Honoria still counts it.
- **She suspects** words that are repeated, or that share a sentence with a warm word, a comparison, a blot or a subject from another topic. Her doubts spread to related words. Evelyn's letters count too.
- **She bans a word** after marking it `?` and then `??`. The letter that gets it banned still carries it, but it's struck from every later one, in the singular and the plural.
- **Evelyn quotes you** when you grant a wish: `P.S. I have it by heart: "You are like a turnip."` That's your earliest sentence, in an earlier letter, that gave a word the wish's first meaning. It's only a keepsake, so it earns no suspicion, introduces nothing and has no "That is:" text. Any word in it that has been banned since is struck, at no cost.
- **The game ends** when every subject is banned, and you win if you're engaged by then. Otherwise you're parted, with one ending if you had made your declaration and another if you hadn't.

Type `/help` for advice, `/code` to list your stand-ins, and `/diary` to read the diary so far. The game stops at `/quit` or the end of input. Nothing is saved.

The prompt says "Too few words are left for an engagement" when the meanings that Evelyn's remaining wishes need, and that have no permitted stand-in, outnumber the permitted subjects with no meaning. You can play on, and still grant the wishes that you have words for. The warning only counts words, so a game can be lost before it appears.

## Words of your own

    /swap parsnip rose
    /swap hen mouse mice

`/swap OLD NEW`, or `/swap OLD NEW PLURAL`, trades a subject that has no mark, ban or meaning for a word of yours. No day passes. The new word takes over the old one's place, topic, relatives and suspicion, and the old one becomes an ordinary word.

NEW is 3 to 10 letters from a to z, and PLURAL is 3 to 12. A word is refused if one of its spellings is improper, has ever belonged to another place in this game, or already means something to the game, as *gate*, *soup*, *like* and *diary* do.

## Fine points and limits
Hints and comparisons are found by fixed words and simple grammar, so other phrasings can be missed or misread. The screen tells you what Evelyn understood, and NOTES.md has the exact rules.

### Greetings
- A greeting is a sentence of its own, and whatever looks like one is one, even "My kisses, Evelyn,". So "My kisses, Evelyn, are like muffins on your lips" is misread as two sentences, and introduces muffin in spite of its blot.
- You can greet Evelyn by any subject, directly after an endearment, as in "Dear turnip,". Whatever looks like that is a greeting too, so "My dear umbrella, which I held all evening, is wet" makes umbrella mean DARLING, and not EMBRACE.

### Titles and times
- The period after *Mr, Mrs, Dr, St* or *Rev* doesn't end a sentence, but the one after any other short title does. So "I held Col. Bray's umbrella." introduces nothing.
- After "a.m." or "p.m.", a capital is what begins a new sentence. So "Meet me at 9 p.m. Monday with the umbrella" is read as two, and "We met at 9 p.m. the umbrella is wet" as one. You can still address Evelyn there, if you set the name off: "at 9 p.m., Evelyn, with the umbrella".
- A pet name can't address Evelyn there. "Meet me at 9 p.m., Dear turnip, with the umbrella." is cut at the capital, which leaves umbrella with no meaning, so write "dear" in lower case.
- A date after a time stands alone, unless a word in lower case follows it. So "Meet my turnip at 9 p.m., 14/2/1896." is printed whole, but is quoted only as far as "p.m.,".
- Without its periods, "6 am" isn't a time, and its "am" can make a comparison. So "At 6 am the hens woke me, and I thought of you." makes hen mean DARLING.

### Quotations
- A postscript or a "That is:" text gives whole sentences, each with any number, opening quote or opening bracket that begins it.
- Numbers with no word in their sentence are left out, though the letter is printed whole. That goes for a date by itself, the "1." of a list, and a "<3" after the last stop.
- Where no space parts two sentences, the game has to guess about a straight quote. It opens after a greeting's comma, colon or dash, as in `Dear Evelyn—"You are`, and closes after a stop, as in `"Good day."You are`. Type a space if you mean the other.

### Spellings
- A disguised spelling, such as "h e n" or "hén", is another word. It isn't struck, and says nothing to Evelyn.
- An apostrophe parts words, so "turnip's" mentions a turnip. You can't swap in a word that has *clock, can, don, haven* or *won* as a spelling, since the game would find those in "o'clock", "can't", "don't", "haven't" and "won't".
- The game has no dictionary, so it guesses the plural of a word of yours. It adds *es* after *s, x, z, ch* or *sh*, turns *y* after a consonant into *ies*, and otherwise adds *s*. That gives "tomatos", "mouses", "leafs" and "stomaches", so type the plural for such words. You can mend one with `/swap tomato tomato tomatoes`, until it's marked or has a meaning. The original 24 always keep their own plurals.
- A plural that the game doesn't know is an ordinary word, and one like "sheep" is taken for the singular.
- A word takes *an* just if it begins with *a, e, i, o* or *u*, so Evelyn will write "an unicorn" and "a hour".
- The game can't tell whether a word is a decent noun, or a noun at all, or suits its row. Aunt Honoria will order roses from the greengrocer.
- Evelyn avoids a stock line that happens to have one of your words in it. With a word as common as "have" there may be no other line, and then it counts as a mention.

## What's proved
These hold for every letter, yours or Evelyn's, and for your own words as for the original subjects. A postscript isn't counted as part of its letter here, and has its own list.

**Striking**
- A letter is split into whole words, and nothing legible is lost. A word is a subject just if, in lower case, it's that subject's singular, its plural, or its singular with an *s*, as the table now has it.
- Every banned subject and improper word is printed as one █ for each of its characters. Every other word, and all the punctuation, is left as it was.
- A word that your letter gets banned is already struck from the reply.

**The chaperone**
- She treats a letter the same, and ends up thinking the same, whatever its words privately mean.
- She returns a letter just if it has no subject, not even a banned one. That changes neither her suspicion nor your stand-ins. She burns any other letter just if it has three or more improper words.
- Her suspicion never falls, and it rises for each subject that's left on the page. No ban is lifted, and the bans that a letter reports are just the new ones.

**Stand-ins**
- A sentence with no blot can introduce one word: its first subject that has no meaning from an earlier letter, or from an earlier sentence of this one. So "You are like a turnip. My turnip, I put the spoon to my lips." introduces both turnip and spoon.
- The meaning comes from the sentence's last hint, and an endearment counts only if there's no other hint. With no hint, a comparison gives the meaning of the sentence's first stand-in from an earlier letter or sentence, or else DARLING if it speaks of *you*. Any other sentence introduces nothing.
- A word gains a meaning from its first introduction in a letter that she passes, always, and in no other way. That's reported, and the meaning never changes. A banned word gains none, and says nothing.
- A stand-in says nothing before or in the letter that introduces it. After that it's understood whenever it gets through.
- There's a "That is:" text just when a letter says something. It has the sentences with stand-ins, in order, and no others. Each stand-in is replaced by its meaning, in the singular or the plural, and an *a* or *an* directly before it is made to fit. No other word changes, so blots stay blots.

**A round**
- A new game has the original subjects, with their English plurals. It has no stand-ins, no suspicion and no wish granted.
- The current wish is granted just if your letter is passed, and has a permitted stand-in from an earlier letter for each of its meanings. Nothing else advances the courtship.
- Evelyn answers every letter that isn't returned, while a subject is left.
- The game has an ending just when every subject is banned, and the wishes that were granted decide which.
- Too few words are left just when the meanings that are still needed, and have no permitted stand-in, outnumber the permitted subjects with no meaning. Once that's so, it's so after every later round, and the game doesn't end in an engagement.
- Working out a round never loops forever.

**Postscripts**
- For each meaning, Evelyn keeps your earliest sentence that arrived and gave a word that meaning. She keeps nothing else, and never replaces one.
- A reply has a postscript just if your letter granted a wish, and she already had a sentence for that wish's first meaning. It quotes that sentence.
- Banned words are struck from a postscript, even one that your letter has just had banned. No innocent word is.
- A postscript changes no suspicion, ban, meaning, wish or diary entry, then or later.

**Swaps**
- A swap changes only how one subject is spelled: the one that OLD names now has NEW as its singular. A refused swap changes nothing, and a round changes no spelling.
- No spelling ever belongs to two places in the table in one game.
- A subject that's marked, is banned or has a meaning is never swapped, and no word with an improper spelling is swapped in.
- A swap doesn't change whether too few words are left.

## What's only tested
The proofs cover the calls that return, so they don't rule out a crash. A few indexes and sums are checked at run time. Tests, and no proofs, cover the rest:
- They check how what you type is made legible, by dropping invisible characters, underlining and other loose marks, and by turning fancy letters into plain ones and a typed █ into #. They also check which characters count as letters.
- They check where a sentence ends, around greetings, addresses, titles, numbers and times.
- They check which of two sentences gets the punctuation and numbers between them, and which numbers stand alone and are left out of a quotation. They also check which punctuation may come between an *a* and its stand-in, for the *a* to be made to fit.
- They check which words are improper, hints, warm, housekeeping or ways to say *you*, which sentences are comparisons, and which meanings each wish needs.
- They check that each hinting verb means and costs the same in every form, and that the title "Miss" isn't one.
- They check that every form of the eight improper verbs is improper, and that "a.m." and "p.m." make no comparison.
- They check how much suspicion a letter earns, how it spreads, and how much it takes to get a word marked or banned.
- They check how a `/swap` line is read, the plural that a new word gets, and which words the rules already read or would find in a contraction. A plain model says when a swap should be accepted, and which refusal should be given.
- They check a postscript's wording, and that the kept sentence is copied into it with your words, capitals, punctuation and numbers.
- They check what Evelyn and the diary say, even of your own words, and that a reply is never returned or burned.
- They check that the screen shows each letter, its postscript, its "That is:" text and its reports as they were worked out. They also check that the prompt gives its warning just when too few words are left, and whether a meaning "needs a word" or has none left.
- They check that careful writing can win, and that every exchange brings the end nearer, even if all your subjects are struck.

## Changing the game
Run `stet prove --thorough` for the proofs, and `stet test --thorough --scripts` for the tests. A rule in src/x.stet has its tests in src/x.tests, or in x.stet itself if they're short.

| To change | Open, in src/ |
|-|-|
| How typing is made legible | typing |
| What a word is, and of which kind | characters, tokens, word |
| Where a sentence ends | sentence_ends, greetings, titles, and times.tests |
| Which marks and numbers a sentence is quoted with | punctuation |
| The subjects and their spellings | subjects, noun, lexicon |
| Hints, comparisons and improper words | meanings, verbs, comparison, improper_words |
| Suspicion and bans | chaperone, company, and suspicion.tests and banning.tests |
| Introductions and the "That is:" text | code, learning_rules, gloss |
| Wishes, replies and postscripts | courtship, sweetheart, phrasebook, keepsakes, and postscript.tests |
| Swaps | swap |
| The diary | diary, recollections |
| A letter's way from the typed line to the screen | dialogue, command, game, parser, letter, post, screen, narration |

The helpers that tests share are in helpers.tests, edges.tests and players.tests. The script test/run.sh plays a whole game, and the largest letters, through the built program.
