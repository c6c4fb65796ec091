# Reviews

## 2027-01-07, after the postscript (15a34ac)
One small bug, which garbles text and changes nothing in the game. Each example begins a new game.

### Bug: a number that begins a sentence goes to the one before, if no space comes between them
| Lines typed | Right answer | What it printed |
|-|-|-|
| `/swap parsnip rose`, `Dear Evelyn—3 roses remind me of you!`, `How is my rose?` | `P.S. I have it by heart: "3 roses remind me of you!"` | `P.S. I have it by heart: "roses remind me of you!"` |
| `You are like a turnip.`, `Dear Evelyn—3 turnips for you!` | `That is: 3 DARLINGS for you!` | `That is: DARLINGS for you!` |
| `You are like a turnip.`, `My turnip is well...3 hens are not.` | `That is: My DARLING is well...` | `That is: My DARLING is well...3` |

NOTES.md says that "a number that begins a sentence goes with that sentence", and that a quotation has the same numbers. With a space before the 3, the quotation is right. An opening quote is lost in the same way: `Dear Evelyn—"You are like a turnip," said he.` is quoted without its first `"`.

### For the owner to decide
All of these follow README.md or NOTES.md, but could hurt a player.
1. **Should a keepsake be blotted?** `You are like a turnip.` and then `Turnips, turnips, turnips.` gives `P.S. I have it by heart: "You are like a ██████."` SPEC.md strikes a banned word from every later letter, but the ticket wants the sentence "as it left Aunt Honoria's hands". This is the open question in NOTES.md.
2. **Should a word that this letter has already introduced use up a later sentence?** `You are like a turnip. My turnip, I put the spoon to my lips.` introduces only turnip, and nothing says why spoon was passed over. Sent as two letters, it also makes spoon mean KISS.
3. **Should more titles keep a sentence whole?** Rule 7 says that a title never cuts one, but only five short ones are known. `I held Col. Bray's umbrella.` introduces nothing, and `I kissed Capt. Bray's dear turnip.` makes turnip mean DARLING in spite of its blot. The other way round, `I miss High St. The hen is well.` is one sentence, and makes hen mean LONGING.
4. **Is "o'clock" a mention of *clock*?** After `/swap barometer clock`, `Meet me at four o'clock with the umbrella.` makes clock mean TRYST for good, and leaves umbrella with no meaning. Once clock is banned, it's printed as "o'█████".
5. **Should a wrong plural be mendable later?** After `/swap hen mouse` and a ban on mouse, "mice" isn't struck, though SPEC.md strikes a banned word's plural. By then it's too late to swap.

The misreadings that the owner has already settled are as described: "My kisses, Evelyn,", "I don't like your hen" and "9 p.m. Monday".

### What I tried
- The ticket's six cases, and about 30 more sentences to quote: with quotes, numbers, times, emoji, bad UTF-8, a "P.S." of my own and a copy of Evelyn's.
- 1,500 random games with swaps, checked from the screen alone. No banned word showed in a later letter, postscript or diary entry. Each of 1,923 postscripts came with a granted wish, and quoted an earlier letter of mine that had introduced a word. No warning of too few words was taken back, and nothing crashed.
- About 57,000 Unicode characters, each in five settings. The postscript always had them just as the letter had printed them.
- Fourteen letters of up to 6 MB, such as one long word, piled-up accents, and runs of titles, times or subjects. No game took over 1.1 s.
