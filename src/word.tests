import ./helpers { parse }

test "a subject is found however it's dressed" {
  typed = each(
    "TURNIPS",
    "the turnip's top",
    "the turnips’ tops",
    "turnip-like",
    "(Turnip!)",
    "2turnips",
    "tur\u{200b}nip",
    "tur\u{ad}nip",
    "ｔｕｒｎｉｐ",
  )
  expect parse(typed).subjects() == [:turnip]
}

expect parse("Hence the geese, then a hen.").subjects() == [:goose, :hen]
expect parse("Kisses").sentences[0].words[0].kind == :improper
