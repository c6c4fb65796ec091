// The words that are never fit for a letter. Aunt Honoria always strikes them.
import ./word_lists { word_set }

const words = word_set("""
  love loves loved loving lover lovers beloved darling darlings sweetheart sweethearts
  kiss kisses kissed kissing embrace embraces embraced embracing caress caresses caressed caressing
  adore adores adored adoring desire desires desired desiring passion passions longing longings
  marry marries married marrying elope elopes eloped eloping
  marriage marriages wedding weddings tryst trysts
  """)

// Takes a word in lower case.
pub fn has(key: Str) -> Bool { words.has(key) }
