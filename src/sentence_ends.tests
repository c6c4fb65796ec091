import ./helpers { sentence_sizes }

expect sentence_sizes("One. Two, two! Three three three?! Four; five") == [1, 2, 3, 1, 1]
expect sentence_sizes("Dear Evelyn, the hens are well.") == [2, 4]
expect sentence_sizes(each("", " ", "... 42")).is_empty()
