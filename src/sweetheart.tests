import ./helpers { parse, wearing_out }
import ./noun { Noun }
import ./lexicon { Lexicon }

// Returns Evelyn's reply to the last of these letters, as it arrives.
fn reply_to(letters: [Str], wanted: [Meaning] = []) -> Delivery {
  var post = Post()
  for typed in letters[..letters.size - 1] { _ = post.send(parse(typed)) }
  received = post.send(parse(letters[letters.size - 1]))
  var evelyn = Sweetheart()
  post.send(evelyn.reply(received, wanted, post))
}

test "Evelyn picks up any stand-in, and answers in kind" {
  meaning = each(Meaning.all)
  for subject in Subject.all {
    introduction = "{subject.name} {meanings.cues(meaning)}"
    for reply in [reply_to([introduction]), reply_to([introduction, subject.plural])] {
      expect reply.said.map(said => (said.subject, said.meaning)) == [(subject, meaning)]
    }
  }
}

test "Evelyn answers every stand-in in a letter, and welcomes every new one" {
  reply =
    reply_to(["You are a hen. I held a cloud.", "A hen. A cloud. I met a spoon. I miss hymns."])
  expect reply.said.map(said => said.subject) == [:hen, :cloud, :spoon, :hymn]
}

test "a word that was never introduced is taken at face value" {
  reply = reply_to(["I send you a thousand turnips."])
  expect reply.inspection.page.subjects() == [:turnip]
  expect reply.gloss is none
}

test "a word that has just been banned is struck from the reply" {
  reply = reply_to(["You are a turnip.", wearing_out(["Turnip"])])
  expect reply.inspection.page.text().contains("your own ██████.")
  expect reply.said.is_empty()
}

test "Evelyn learns nothing from a letter that's burned" {
  reply = reply_to(["You are a hen. Kiss, kiss, kiss."])
  expect reply.inspection.page.text().contains("smoke")
  expect not reply.inspection.page.subjects().has(:hen)
}

test "each line has the one subject that it's given, and nothing improper" {
  meaning = each(Meaning.all)
  for line in phrasebook.welcomes(meaning) + phrasebook.answers(meaning) + phrasebook.small_talk {
    page = Post().aunt.strike(parse(fill(line, :egg, Lexicon())))
    expect page.subjects() == [:egg] and page.text() == fill(line, :egg, Lexicon())
  }

  for line in phrasebook.on_blots + phrasebook.on_ashes + phrasebook.closings {
    page = Post().aunt.strike(parse(line))
    expect page.subjects().is_empty() and page.text() == line
  }
}

test "Evelyn offers a new word for a wanted meaning, once the old one's ban is known" {
  ban = wearing_out(["Turnip"])
  expect reply_to(["You are a turnip.", ban], [:darling]).learned.is_empty()
  expect reply_to(["You are a turnip.", ban, "Turnip?"], [:kiss]).learned.is_empty()
  expect reply_to(["You are a turnip.", ban, "Turnip?"], [:kiss, :darling]).learned
      .map(new => (new.subject, new.meaning))
    == [(:umbrella, :darling)]
}

test "Evelyn doesn't offer a word that already means something else" {
  others = Subject.all.filter(subject => subject != :turnip)
  taken = others.map(subject => "I held {subject.plural}.").join(" ")
  reply = reply_to(["You are a turnip. {taken}", wearing_out(["Turnip"]), "Turnip?"], [:darling])
  expect reply.inspection.page.text().contains("I have little to report about umbrellas")
}

test "Evelyn finds the last subject that's left, even though it's a stand-in" {
  others = Subject.all.filter(subject => subject != :turnip)
  ruin = wearing_out(others.map(subject => subject.plural))
  expect reply_to(["I held a turnip.", ruin, "Hens."]).inspection.page.subjects() == [:turnip]
}

test "every offer introduces what it's meant to" {
  meaning = each(Meaning.all)
  for line in phrasebook.offers(meaning) {
    for subject in Subject.all {
      var post = Post()
      learned = post.send(parse(fill(line, subject, Lexicon()))).learned
      expect learned.map(new => (new.subject, new.meaning)) == [(subject, meaning)]
    }
  }
}

test "small talk introduces nothing" {
  for line in phrasebook.small_talk {
    var post = Post()
    expect post.send(parse(fill(line, :egg, Lexicon()))).learned.is_empty()
  }
}

test "small talk costs just what a bare mention does, whatever lines come with it" {
  line = each(phrasebook.small_talk)
  is_repeat = each(false, true)
  openings = (phrasebook.on_blots + phrasebook.on_ashes).join(" ")
  for subject in Subject.all {
    mention = parse(subject.name)
    var post = Post()
    if is_repeat { _ = post.send(mention) }

    var bare = copy post
    talk = parse("{openings} {fill(line, subject, Lexicon())} {phrasebook.closings.join(" ")}")
    expect post.send(talk).inspection.findings == bare.send(mention).inspection.findings
  }
}

test "Evelyn uses every line before repeating one" {
  var evelyn = Sweetheart()
  expect List.filled_by(4, _ => evelyn.choose(["a", "b", "c"], Lexicon())) == ["a", "b", "c", "a"]
}

// Evelyn's first three choices, once these words have been swapped in for the hen, in turn.
fn choices(lines: [Text], nouns: [Noun]) -> List<Text> {
  var lexicon = Lexicon(), evelyn = Sweetheart()
  for noun in nouns { lexicon.respell(:hen, noun) }
  List.filled_by(3, _ => evelyn.choose(lines, lexicon))
}

test "Evelyn passes over a line with one of my words, unless they all have one" {
  line: Text = each("A mouse.", "Mice!", "<a>, mouses", "The mouse's <one>.")
  expect choices([line, "b", "c"], [Noun("mouse", "mice")]) == ["b", "c", "b"]
  expect choices([line, "mice"], [Noun("mouse", "mice")]) == [line, "mice", line]
}

test "a blank, a part of a word, or a word that I've given up doesn't rule out a line" {
  line: Text = "<one> <many> mousetrap"
  expect choices([line, "b"], [Noun(each("one", "many", "mouse"))]) == [line, "b", line]
  expect choices([line, "b"], [Noun("mousetrap"), Noun("duck")]) == [line, "b", line]
}

test "no line's fixed wording has an original subject" {
  meaning = each(Meaning.all)
  lines = phrasebook.welcomes(meaning) + phrasebook.answers(meaning) + phrasebook.offers(meaning)
  for line in lines + phrasebook.small_talk { expect not has_players_word(line, Lexicon()) }
}

test "where no other line will do, my word counts as a mention, and is struck once it's banned" {
  is_banned = each(false, true)
  var post = Post(), evelyn = Sweetheart()
  post.respell(:hen, Noun("have"))  // It's in both of the welcomes for LOVE.
  if is_banned {
    _ = post.send(parser.parse(wearing_out(["Have"]), post.lexicon))
  }

  received = post.send(parser.parse("My heart is a turnip.", post.lexicon))
  reply = post.send(evelyn.reply(received, [], post)).inspection
  expect reply.page.text().starts_with("I {if is_banned { "████" } else { "have" }} had a turnip")
  expect reply.findings.charges.any(charge => charge.subject == :hen) == not is_banned
}
