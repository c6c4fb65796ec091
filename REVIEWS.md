# Reviews

The ticket "Fix five faults in what Evelyn learns and quotes" has since fixed both bugs in the two reviews of 2027-01-07, and settled all of their questions.

## 2027-01-07, after the postscript (15a34ac)
One small bug, which garbles text and changes nothing in the game. Each example begins a new game.

### Bug: a number that begins a sentence goes to the one before, if no space comes between them
| Lines typed | Right answer | What it printed |
|-|-|-|
| `/swap parsnip rose`, `Dear Evelyn—3 roses remind me of you!`, `How is my rose?` | `P.S. I have it by heart: "3 roses remind me of you!"` | `P.S. I have it by heart: "roses remind me of you!"` |
| `You are like a turnip.`, `Dear Evelyn—3 turnips for you!` | `That is: 3 DARLINGS for you!` | `That is: DARLINGS for you!` |
| `You are like a turnip.`, `My turnip is well...3 hens are not.` | `That is: My DARLING is well...` | `That is: My DARLING is well...3` |

NOTES.md says that "a number that begins a sentence goes with that sentence", and that a quotation has the same numbers. With a space before the 3, the quotation is right. An opening quote is lost in the same way: `Dear Evelyn—"You are like a turnip," said he.` is quoted without its first `"`.

### For the owner to decide
All of these follow README.md or NOTES.md, but could hurt a player.
1. **Should a keepsake be blotted?** `You are like a turnip.` and then `Turnips, turnips, turnips.` gives `P.S. I have it by heart: "You are like a ██████."` SPEC.md strikes a banned word from every later letter, but the ticket wants the sentence "as it left Aunt Honoria's hands". This is the open question in NOTES.md.
2. **Should a word that this letter has already introduced use up a later sentence?** `You are like a turnip. My turnip, I put the spoon to my lips.` introduces only turnip, and nothing says why spoon was passed over. Sent as two letters, it also makes spoon mean KISS.
3. **Should more titles keep a sentence whole?** Rule 7 says that a title never cuts one, but only five short ones are known. `I held Col. Bray's umbrella.` introduces nothing, and `I kissed Capt. Bray's dear turnip.` makes turnip mean DARLING in spite of its blot. The other way round, `I miss High St. The hen is well.` is one sentence, and makes hen mean LONGING.
4. **Is "o'clock" a mention of *clock*?** After `/swap barometer clock`, `Meet me at four o'clock with the umbrella.` makes clock mean TRYST for good, and leaves umbrella with no meaning. Once clock is banned, it's printed as "o'█████".
5. **Should a wrong plural be mendable later?** After `/swap hen mouse` and a ban on mouse, "mice" isn't struck, though SPEC.md strikes a banned word's plural. By then it's too late to swap.

The misreadings that the owner has already settled are as described: "My kisses, Evelyn,", "I don't like your hen" and "9 p.m. Monday".

### What I tried
- The ticket's six cases, and about 30 more sentences to quote: with quotes, numbers, times, emoji, bad UTF-8, a "P.S." of my own and a copy of Evelyn's.
- 1,500 random games with swaps, checked from the screen alone. No banned word showed in a later letter, postscript or diary entry. Each of 1,923 postscripts came with a granted wish, and quoted an earlier letter of mine that had introduced a word. No warning of too few words was taken back, and nothing crashed.
- About 57,000 Unicode characters, each in five settings. The postscript always had them just as the letter had printed them.
- Fourteen letters of up to 6 MB, such as one long word, piled-up accents, and runs of titles, times or subjects. No game took over 1.1 s.

## 2027-01-07, a second look at the same code (4b7b150)
One more small bug, which also only garbles text. The bug and the questions above are still open. Each example begins a new game.

### Bug: a sentence that's only a number is quoted as part of the next one
| Lines typed | Right answer | What it printed |
|-|-|-|
| `Can you guess my age? 21! You are like a turnip.`, `How is my turnip?` | `P.S. I have it by heart: "You are like a turnip."` | `P.S. I have it by heart: "21! You are like a turnip."` |
| `Feb. 14, 1896. You are like a turnip.`, `How is my turnip?` | The same | `P.S. I have it by heart: "14, 1896. You are like a turnip."` |
| `You are like a turnip.`, `Feb. 14, 1896. How is my turnip?` | `That is: How is my DARLING?` | `That is: 14, 1896. How is my DARLING?` |

The ticket asks for "that one sentence", and NOTES.md says that a sentence ends at `.` or `!`. These numbers don't begin my sentence, since each has a stop and a space after it. With "Twenty!" or "February 14, 1896.", the quotation is right. At the end of a letter, the number joins the sentence before: `You are like a turnip. 14/2/1896.` is quoted whole.

### For the owner to decide
All of these follow README.md or NOTES.md, but could hurt a player.
1. **Should a pet name make a greeting?** After `You are like a turnip.`, the letter `Dear turnip, the hens are well.` makes hen mean DARLING for good, and gets turnip banned. `Dear Evelyn, the hens are well.` does neither. The first wish is to be called something, so this is a natural letter to write.
2. **Should a mistyped swap cost the swap?** The other commands work without a slash, but `swap hen mouse` is sent as a letter. With Evelyn's reply that marks hen, so `/swap hen mouse` then gets "It's too late to change that one." An arrow key or a no-break space before `/swap` does the same.
3. **Should "6 am" be a time?** `At 6 am the hens woke me, and I thought of you.` makes hen mean DARLING, since "am the hens" is taken for a comparison. So does "6am". With "6 a.m." it introduces nothing.
4. **Should one of Evelyn's welcomes for TRYST do without "does"?** Both have it, and *doe* is a likely pet name. `/swap hen doe`, `You are like a doe.` and `Meet me with the umbrella.` give "That is: I have never attended a TRYST. What DARLINGS one wear?", which counts as a mention. No other noun is in every line for one purpose.
5. **Is half a contraction a mention?** This is the "o'clock" question above, with commoner words. After `/swap cloud haven`, `I haven't put the spoon to my lips.` gives KISS to haven, and not to spoon. *Don* does the same in "don't".

### What I tried
The first review looked mostly at postscripts and odd characters, so I looked at the rest.
- 2,000 whole games, of 62,559 letters and 12,212 swaps, against a separate model of the rules that used the game's own word lists. It predicted the marks, bans and their spread, burnings, meanings, wishes, warnings and `/code`, which meaning Evelyn offers, and all three endings. Nothing differed. Those letters had no greetings, titles, times or numbers.
- About 40 cases by hand, with dates, times, titles, pet names, contractions and nearly right commands.
- 600 letters with long words, wide characters, and text such as `<one>` and `{x}`. Wrapping lost and changed no word.
- A real terminal, with Ctrl-D, Ctrl-C and a backspace. Also CRLF, a byte order mark, NUL bytes, unreadable input, a full disk, and the game's output as its input.
- Letters of about 3 MB of spaces, one-word sentences, numbers or "Miss", and 20,000 returned letters in a row. No game took over 1.1 s.
