# Notes

## Open questions
- The spec doesn't say what a respectable subject is. Here it's a fixed list that the player is shown, so that the words can run out. Only those can be stand-ins, or come under suspicion.
- The spec doesn't say how a game ends. Here it ends when every subject is banned, and it's won if the sweethearts are engaged by then.
- "Every later letter" is taken to mean that the letter which gets a word banned still carries it. The reply to that letter doesn't.

## Rules that must always hold
1. A banned word never gets through in a later letter, mine or my sweetheart's, in the singular or the plural. No innocent word is struck with it.
2. The chaperone judges only what's on the page. What we privately mean by a word makes no difference to her.
3. My sweetheart understands a stand-in only after its introduction has got through, and then always does.
4. A stand-in never changes its meaning behind my back.
5. The chaperone never forgets: her suspicion never falls, and no ban is lifted.
6. Careful writing can win, and no game gets stuck short of an ending.
