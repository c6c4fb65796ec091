# Nothing Left to Mention

Exchange love letters under a chaperone's eye, using innocent words as endearments until she learns to blush at each of them.

You and Evelyn may write about 24 respectable subjects. Give them private meanings, and get from a pet name to a proposal before Aunt Honoria has banned them all. Her diary records what it does to her. A game takes about fifteen letters.

    stet build
    tmp/main

Each line that you type is one letter. Try these two:

    You are like a turnip. I held the umbrella all evening.
    How is my turnip? I send you an enormous umbrella.

Evelyn takes the second as "How is my DARLING? I send you an enormous EMBRACE."

- **Introduce** a stand-in by comparing it to Evelyn or to an older stand-in, or by putting it in a sentence with a hint such as *lips*, *heart* or *midnight*. It speaks from the next letter on.
- **She suspects** words that are repeated, or that share a sentence with a warm word, a comparison, a blot or a subject from another topic. Her doubts spread to related words. Evelyn's letters count too.
- **A banned word** is struck from every later letter, in the singular and the plural.
- `/help` gives advice, `/code` lists your stand-ins, `/diary` shows the diary so far, and `/quit` or the end of input stops. Nothing is saved.

Hints and comparisons are found by fixed words and simple grammar, so other phrasings can be missed or misread. The screen tells you what Evelyn understood.

## What's proved
These hold for every letter, yours or Evelyn's, once it has been split into words and sentences:
- Every banned subject and improper word is replaced by a blot, and every other word is left as it was.
- The chaperone treats a letter the same, and ends up thinking the same, whatever its words privately mean.
- A word gains a meaning only from a sentence that mentions it and arrives without a blot, in a letter that she passes. A banned word gains none, and says nothing.
- A stand-in says nothing before or in the letter that introduces it. After that it's understood whenever it gets through, and its meaning never changes.
- Her suspicion never falls, and no ban is lifted.

## What's only tested
- Finding the subjects in what you type, with their plurals, capitals and possessives, and printing the blots.
- Where a sentence ends: after a greeting, but not at a title, or where you address Evelyn in the middle.
- That each hinting verb means and costs the same in every form, and that the title "Miss" isn't one.
- Which sentences count as introductions, and of what.
- How much suspicion a letter earns, and how it spreads.
- Evelyn's replies, the diary and the screen.
- That careful writing can win, and that every exchange brings the end nearer.
