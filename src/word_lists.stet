// The rules write out their words in lower case, with spaces between them.

pub fn word_set(words: Str) -> Set<Text> { Set.of(words.words().map(word => "{word}")) }
