test heard {
  "It's my wife. She died in May." => "+grief -wife"
  "my son is no longer with us"    => "-son"
  "my late husband"                => "-husband"
  "I have a dog. He died."         => "+grief -dog"
  "I had a wife, she died"         => "+grief -wife"
}

// His words for somebody, with each remark that would hand one back.
const words_for_somebody: List<(Text, Detail)> = [
  ("child, children, kid, kids, only child, youngster", :probe(:parent)),
  ("baby, babies, toddler, newborn, small child, little one", :fact(:small_children)),
  ("teenager, teens", :fact(:teenagers)),
  ("daughter, daughters, little girl, girls", :particular(:daughter)),
  ("son, sons, little boy, boys", :particular(:son)),
  ("grandchild, grandchildren, grandkid, grandson, granddaughter", :particular(:grandchild)),
  ("wife, missus, spouse", :particular(:wife)),
  ("husband, hubby, spouse", :particular(:husband)),
  (
    "partner, girlfriend, boyfriend, fiance, fiancée, sweetheart, gf, new partner",
    :probe(:coupled),
  ),
  ("new girlfriend, new boyfriend, new partner", :fact(:new_love)),
  ("ex, ex-wife, ex-boyfriend", :particular(:former_love)),
  ("mother, mum, mom, parents", :particular(:mother)),
  ("father, dad, parents", :particular(:father)),
  ("sister, sibling", :particular(:sister)),
  ("brother, siblings", :particular(:brother)),
  ("boss, manager", :particular(:boss)),
  ("dog, puppy, puppies, pet", :particular(:dog)),
  ("cat, kitten, kittens, pets", :particular(:cat)),
]

// Puts each word for somebody in place of the _.
fn expect_to_bury_anybody(frame: Str) {
  for (words, person) in words_for_somebody {
    for word in words.split(',') {
      line = frame.replace("_", word.trim()).replace("s's", "s'")

      // His words for these are "my girls" and "my boys".
      if word.trim() is "girls" | "boys" and not frame.contains("my _") { continue }
      found = in_line(line)
      expect "{line}: {rules_out(line, person)}" == "{line}: true"
      expect (line, found.hints.filter(hint => hint is not :fact(:grief))) == (line, [])
      expect (line, found.sure_denials) == (line, [])
    }
  }
}

test "whoever is named in a line with a death is doubtfully denied, and is no hint" {
  expect_to_bury_anybody(
    each(
      "my _ died",
      "I lost my _",
      "my late _",
      "it's my _'s funeral",
      "It's about my _. There's been a death",
      "my _ is no longer with us",
    )
  )
}

test "he hears a death in each of its wordings, whoever it's told of" {
  expect_to_bury_anybody(
    each(
      "my _ is dead",
      "my _ passed",
      "my _ passed away",
      "my _ was killed",
      "my _ is deceased",
      "my _ is no longer alive",
      "my _ was put to sleep",
      "my _ was stillborn",
      "my _. It was a miscarriage",
      "our late _",
      "we lost our _",
      "I buried my _",
      "we buried our _",
    )
  )
}

test "whoever I say has died is denied, however gently I put it" {
  for who in ["wife", "husband", "mum", "dad", "son", "sister", "dog", "cat"] {
    for how in [
      "passed", "passed on", "has passed", "passed last year", "was killed", "is deceased",
    ] {
      line = "my {who} {how}"
      expect (line, in_line(line).denied_or_dead())
        == (line, in_line("my {who} died").denied_or_dead())
    }

    expect in_line("my {who} passed the test").denied_or_dead().is_empty()
  }
}

test "a baby or a child is lost with a \"the\" or an \"a\" too, and nothing else is" {
  for article in ["the", "a"] {
    for who in ["baby", "child"] {
      expect heard("we lost {article} {who}") == heard("we lost our {who}")
    }

    expect heard("my wife lost {article} ticket") == "+wife"
    expect heard("my dog buried {article} bone") == "+dog"
    expect heard("my wife put {article} baby to sleep") == "+wife"
  }
}

test "a death takes in somebody that he'd otherwise take for another person's" {
  expect rules_out("Mum died before Dad", :particular(:father))
  expect rules_out("He was a good husband, and he died", :particular(:husband))
}

test "the child that I was, or the parent that I am, isn't somebody who died" {
  expect heard("My dad died when I was a child") == "+grief -father"
  expect heard("I'm a mum. My dad died") == "+parent +grief -father"
}

expect heard("it's my kids's funeral") == "+grief -parent"

test "no idiom, and no cue but a bereavement, buries the person that I name next" {
  harmless = every_cue().filter(((_, detail)) => detail is not :fact(:grief)).map(((cue, _)) => cue)
  for phrase in "{harmless.join(",")}, {cues.idioms}, dead right, dead tired, I lost my keys".split(
    ','
  ) {
    line = "{phrase}. Ask my wife."
    expect (line, in_line(line).hints.has(:particular(:wife))) == (line, true)
  }
}
