# Nothing Left to Mention

Exchange love letters under a chaperone's eye, using innocent words as endearments until she learns to blush at each of them.

You and Evelyn may write about 24 respectable subjects. Give them private meanings, and get from a pet name to a proposal before Aunt Honoria has banned them all. Her diary records what it does to her. A game takes about fifteen letters.

    stet build
    tmp/main

Each line that you type is one letter. Try these two:

    You are like a turnip. I held the umbrella all evening.
    How is my turnip? I send you an enormous umbrella.

Evelyn takes the second as "How is my DARLING? I send you an enormous EMBRACE."

- **Introduce** a stand-in by comparing it to Evelyn or to an older stand-in, or by putting it in a sentence with a hint such as *lips*, *heart* or *midnight*. It speaks from the next letter on.
- **She suspects** words that are repeated, or that share a sentence with a warm word, a comparison, a blot or a subject from another topic. Her doubts spread to related words. Evelyn's letters count too.
- **A banned word** is struck from every later letter, in the singular and the plural. A disguised spelling, such as "h e n" or "hén", is another word. It isn't struck, and says nothing to Evelyn.
- **Grant a wish,** and Evelyn quotes you: `P.S. I have it by heart: "You are like a turnip."` That's your earliest sentence, in an earlier letter, that gave a word the wish's first meaning. It's only a keepsake, so it earns no suspicion, introduces nothing and has no "That is:" text. Any word in it that has been banned since is struck, at no cost.
- **Bring your own words** with `/swap OLD NEW`, as described below.
- `/help` gives advice, `/code` lists your stand-ins, `/diary` shows the diary so far, and `/quit` or the end of input stops. Nothing is saved.

The prompt says "Too few words are left for an engagement" when the meanings that Evelyn's remaining wishes need, and that have no permitted stand-in, outnumber the permitted subjects with no meaning. You can play on, and still grant the wishes that you have words for. The warning only counts words, so a game can be lost before it appears.

Hints and comparisons are found by fixed words and simple grammar, so other phrasings can be missed or misread. The screen tells you what Evelyn understood.
- A greeting is a sentence of its own, and whatever looks like one is one, even "My kisses, Evelyn,". So "My kisses, Evelyn, are like muffins on your lips" is misread as two sentences, and introduces muffin in spite of its blot.
- You can greet Evelyn by any subject, directly after an endearment, as in "Dear turnip,". Whatever looks like that is a greeting too, so "My dear umbrella, which I held all evening, is wet" makes umbrella mean DARLING, and not EMBRACE.
- After "a.m." or "p.m.", a capital is what begins a new sentence. So "Meet me at 9 p.m. Monday with the umbrella" is read as two, and "We met at 9 p.m. the umbrella is wet" as one. You can still address Evelyn there, if you set the name off: "at 9 p.m., Evelyn, with the umbrella".
- A pet name can't address Evelyn there. "Meet me at 9 p.m., Dear turnip, with the umbrella." is cut at the capital, and introduces nothing, so write "dear" in lower case.
- A date after a time stands alone, unless a word in lower case follows it. So "Meet my turnip at 9 p.m., 14/2/1896." is printed whole, but is quoted only as far as "p.m.,".

A postscript or a "That is:" text gives whole sentences, each with any number, opening quote or opening bracket that begins it. Numbers with no word in their sentence, such as a date by itself, are left out. Where no space parts two sentences, the game has to guess about a straight quote. It opens after a greeting's comma, colon or dash, as in `Dear Evelyn—"You are`, and closes after a stop, as in `"Good day."You are`. Type a space if you mean the other.

## Words of your own

    /swap parsnip rose
    /swap hen mouse mice

`/swap OLD NEW`, or `/swap OLD NEW PLURAL`, trades a subject that has no mark, ban or meaning for a word of yours. No day passes. The new word takes over the old one's place, topic, relatives and suspicion, and the old one becomes an ordinary word.

NEW is 3 to 10 letters from a to z, and PLURAL is 3 to 12. A word is refused if one of its spellings is improper, has ever belonged to another place in this game, or already means something to the game, as *gate*, *soup*, *like* and *diary* do.

*Clock, can, don, haven* and *won* are spoken for too, as any spelling of a new word. An apostrophe parts words, so that "turnip's" mentions a turnip, and the game would find these five in "o'clock", "can't", "don't", "haven't" and "won't".

The game has no dictionary, so it guesses.
- **Plurals.** It adds *es* after *s, x, z, ch* or *sh*, turns *y* after a consonant into *ies*, and otherwise adds *s*. That gives "tomatos", "mouses", "leafs" and "stomaches", so type the plural for such words. You can mend one with `/swap tomato tomato tomatoes`, until it's marked or has a meaning. A plural that the game doesn't know is an ordinary word, and one like "sheep" is taken for the singular. The original 24 always keep their own.
- **A or an.** A word takes *an* just if it begins with *a, e, i, o* or *u*, so Evelyn will write "an unicorn" and "a hour".
- **The game can't tell whether a word is a decent noun,** or a noun at all, or suits its row. Aunt Honoria will order roses from the greengrocer.

Evelyn avoids a stock line that happens to have one of your words in it. With a word as common as "have" there may be no other line, and then it counts as a mention.

## What's proved
These hold for every letter, yours or Evelyn's, and for your own words as for the original subjects. A postscript isn't counted as part of its letter here, and has its own list.

**Striking**
- A letter is split into whole words, and nothing legible is lost. A word is a subject just if, in lower case, it's that subject's singular, its plural, or its singular with an *s*, as the table now has it.
- Every banned subject and improper word is printed as one █ for each of its characters. Every other word, and all the punctuation, is left as it was.
- A word that your letter gets banned is already struck from the reply.

**The chaperone**
- She treats a letter the same, and ends up thinking the same, whatever its words privately mean.
- She returns a letter just if it has no subject, not even a banned one. That changes neither her suspicion nor your stand-ins. She burns any other letter just if it has three or more improper words.
- Her suspicion never falls, and it rises for each subject that's left on the page. No ban is lifted, and the bans that a letter reports are just the new ones.

**Stand-ins**
- A sentence with no blot can introduce one word: its first subject that has no meaning from an earlier letter, or from an earlier sentence of this one. So "You are like a turnip. My turnip, I put the spoon to my lips." introduces both turnip and spoon.
- The meaning comes from the sentence's last hint, and an endearment counts only if there's no other hint. With no hint, a comparison gives the meaning of the sentence's first stand-in from an earlier letter or sentence, or else DARLING if it speaks of *you*. Any other sentence introduces nothing.
- A word gains a meaning from its first introduction in a letter that she passes, always, and in no other way. That's reported, and the meaning never changes. A banned word gains none, and says nothing.
- A stand-in says nothing before or in the letter that introduces it. After that it's understood whenever it gets through.
- There's a "That is:" text just when a letter says something. It has the sentences with stand-ins, in order, and no others. Each stand-in is replaced by its meaning, in the singular or the plural, and an *a* or *an* directly before it is made to fit. No other word changes, so blots stay blots.

**A round**
- A new game has the original subjects, with their English plurals. It has no stand-ins, no suspicion and no wish granted.
- The current wish is granted just if your letter is passed, and has a permitted stand-in from an earlier letter for each of its meanings. Nothing else advances the courtship.
- Evelyn answers every letter that isn't returned, while a subject is left.
- The game has an ending just when every subject is banned, and the wishes that were granted decide which.
- Too few words are left just when the meanings that are still needed, and have no permitted stand-in, outnumber the permitted subjects with no meaning. Once that's so, it's so after every later round, and the game doesn't end in an engagement.
- Working out a round never loops forever.

**Postscripts**
- For each meaning, Evelyn keeps your earliest sentence that arrived and gave a word that meaning. She keeps nothing else, and never replaces one.
- A reply has a postscript just if your letter granted a wish, and she already had a sentence for that wish's first meaning. It quotes that sentence.
- Banned words are struck from a postscript, even one that your letter has just had banned. No innocent word is.
- A postscript changes no suspicion, ban, meaning, wish or diary entry, then or later.

**Swaps**
- A swap changes only how one subject is spelled: the one that OLD names now has NEW as its singular. A refused swap changes nothing, and a round changes no spelling.
- No spelling ever belongs to two places in the table in one game.
- A subject that's marked, is banned or has a meaning is never swapped, and no word with an improper spelling is swapped in.
- A swap doesn't change whether too few words are left.

## Where the proofs stop
They cover the calls that return, so they don't rule out a crash. A few indexes and sums are checked at run time. These are only tested:
- Making what you type legible: dropping invisible characters, underlining and other loose marks, turning fancy letters into plain ones, and a typed █ into #. Also which characters count as letters.
- Where a sentence ends: after a greeting by name or by pet name, or between a time and a capital, but not after *Mr, Mrs, Dr, St* or *Rev*, in a number or a time, or where you address Evelyn in the middle. Any other short title, such as "Col.", does end one.
- Which of two sentences gets the punctuation and numbers between them, and which numbers stand alone and are left out, in a "That is:" text or a postscript. Also which punctuation may come between an *a* and its stand-in, for the *a* to be made to fit.
- Which words are improper, hints, warm, housekeeping or ways to say *you*, which sentences are comparisons, and which meanings each wish needs.
- That each hinting verb means and costs the same in every form, and that the title "Miss" isn't one.
- That every form of the eight improper verbs is improper, and that "a.m." and "p.m." make no comparison.
- How much suspicion a letter earns, how it spreads, and how much it takes to get a word marked or banned.
- Reading a `/swap` line, the plural that a new word gets, and which words the rules already read or would find in a contraction. Also that a swap is accepted whenever it should be, and which refusal is given, which are compared with a plain model.
- A postscript's wording, and that the kept sentence is copied into it with your words, capitals, punctuation and numbers.
- What Evelyn and the diary say, even of your own words, and that a reply is never returned or burned.
- That the screen shows each letter, its postscript, its "That is:" text and its reports as they were worked out. Also that the prompt gives its warning just when too few words are left, and whether a meaning "needs a word" or has none left.
- That careful writing can win, and that every exchange brings the end nearer, even if all your subjects are struck.
