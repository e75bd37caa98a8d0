import ./details { name }

test heard {
  "I'm single. Well, I'm not single."  => "-single -coupled"
  "I don't drive I'm retired"          => "-retired -earning"
  "never married, single"              => "-marriage -single -coupled"
  "I'm retired no I don't"             => "-retired -earning"
  "no I don't I work for myself"       => "-own_boss -boss"
  "I don't think I'm single"           => "-single"
  "I'm not married, single or retired" => "-marriage -single -retired"
  "I told you before I'm retired"      => "-earning"
  "I was married once I'm single now"  => "-coupled"
  "we never were married"              => "-marriage"
  "I wish I were single"               => "-single"
}

fn Standing.expect_to_hold_in(self, line: Str) {
  opposite = @detail.opposite() else panic("each has an opposite")
  expect (line, rules_out(line, opposite)) == (line, true)
}

test "no denial that I go on to make lets him assert the opposite of what I said I am" {
  for standing in Standing.all {
    for detail in details.all {
      for phrase in cues.for_detail(detail).split(',').filter(phrase => not phrase.is_empty()) {
        standing.expect_to_hold_in("{standing.words} with no {phrase}")
      }
    }
  }
}

// All that he listens for, and a few words that he doesn't know.
const chatter: List<Text> = (
  vocabulary.map(entry => entry.1) + [
    cues.deaths,
    cues.disownings,
    other_people,
    "before, once, suppose, would, hope, need, your, was, like",
    "I, I'm, it's, my, a, the, drive, know, and, but, so",
  ]
)
  .flat_map(phrases => phrases.split(',').map(phrase => Text(phrase.trim())))
  .filter(phrase => not phrase.is_empty())

test "no phrase that comes before or after what I said I am lets him assert the opposite" {
  standing = each(Standing.all)
  for phrase in chatter {
    standing.expect_to_hold_in("{phrase} {standing.words}")
    standing.expect_to_hold_in("I'm not {phrase} {standing.words}")
    standing.expect_to_hold_in("{standing.words} {phrase}")
  }
}

type Chatter = List<(u16, Bool)> where it.size <= 5

fn chat(picks: Chatter) -> Text {
  picks
    .map(
      ((pick, has_comma)) => chatter[Int(pick) * 97 % chatter.size]
        + if has_comma { "," } else { "" }
    )
    .join(" ")
}

test "no jumble of phrases around what I said I am lets him assert the opposite" (
  before: Chatter,
  standing: Standing,
  after: Chatter,
) {
  standing.expect_to_hold_in("{chat(before)} {standing.words} {chat(after)}")
  standing.expect_to_hold_in("I don't {chat(before)} {standing.words} not {chat(after)}")
}

test "to deny that I'm single or the like doesn't deny the opposite too" {
  for standing in Standing.all {
    for line in [standing.words.replace("I'm", "I'm not"), "no I don't think {standing.words}"] {
      expect (line, heard(line)) == (line, "-{name(standing.detail)}")
    }
  }
}

test "every way to say that a marriage is over rules out what \"I'm separated\" does" {
  for line in [
    "I'm divorced",
    "no, divorced",
    "we got divorced",
    "I'm a widow",
    "I'm a widower",
    "I was widowed in May",
    "my husband and I are divorced",
    "I don't drive I'm divorced",
    "I'm no longer with my wife",
    "I'm not with my husband any more",
  ] {
    for detail in details.all.filter(detail => rules_out("I'm separated", detail)) {
      expect (line, rules_out(line, detail)) == (line, true)
    }
  }

  for line in ["my sister is divorced", "I'm not divorced", "I'm not with my wife tonight"] {
    expect (line, rules_out(line, :particular(:marriage))) == (line, false)
  }
}
