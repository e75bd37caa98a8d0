test heard {
  "I don't see my son much"            => "+son"
  "the kids won't sleep"               => "+parent"
  "my kids, they don't sleep"          => "+parent"
  "no kids"                            => "-parent"
  "I don't think I have a brother"     => "-brother"
  "I'm not married"                    => "-marriage"
  "I have a dog and no cat"            => "+dog -cat"
  "no cat, but a dog"                  => "+dog -cat"
  "Children? God, no."                 => "-parent"
  "A husband? Never had one."          => "-husband"
  "it's not my mother, it's my father" => "+father -mother"
  "I wish I had a dog"                 => "-dog"
  "I used to have a cat"               => "-cat"
  "I'm an only child"                  => "-sister -brother"
  "no pets"                            => "-dog -cat"
  "no money worries"                   => "-money"
  "I don't work for myself"            => "-own_boss"
  "I haven't worked in years"          => "-earning"
  "I don't work"                       => "-earning"
  "It isn't about the money"           => "-money"
  "My job? I don't have one."          => "-earning"
  "I have 0 kids"                      => "-parent"
  "do I look like I have kids?"        => "-parent"
  "I'm too young to be retired"        => "-retired"
  "nothing to do with money"           => "-money"
  "the money isn't a problem"          => "-money"
  "I'm not worried about my rent"      => "-money"
  "What dog?"                          => "-dog"
  "kids, nope"                         => "-parent"
  "kids no pets no"                    => "-parent -dog -cat"
}

test "a flat denial before \"my\" denies what follows, and leaves no hint" {
  denial =
    each("is not", "isn't", "aren't", "wasn't", "weren't", "ain't", "was never", "is no longer")
  for between in ["", "really", "actually"] {
    expect_to_deny_anything("it {denial} {between} my _")
    for thing in ["my _", "our _", "my lovely _", "my van or my _"] {
      expect_to_be_gone("it {denial} {between} {thing}", belongings)
    }
  }
}

test "a denial of something else before \"my\" leaves it mine" {
  for line in [
    "I'm not sure my wife would agree",
    "I never really see my wife",
    "won't my wife be pleased",
    "the longer my wife waits the less she won't mind",
    "no actually my wife does",
    "I don't see my van or my wife",
  ] {
    expect "{line}: {heard(line)}" == "{line}: +wife"
  }
}

test "a denial needs no \"not\" of its own" {
  expect_to_deny_anything(
    each(
      "I am far from being _",
      "I am nowhere near _",
      "I am anything but _",
      "I am hardly _",
      "I have yet to be _",
      "I lied about being _",
      "I was joking about the _",
      "you're wrong about the _",
      "I am _-free",
      "the _ aren't mine",
    )
  )
}

test "to have no trouble with something is never a hint of that trouble" {
  denial = each("no", "I have no", "I don't have any", "I haven't any")
  for trouble in "worries problems troubles trouble issues concerns".words() {
    for subject in ["money", "debt", "mortgage", "rent"] {
      line = "{denial} {subject} {trouble}"
      expect (line, heard(line)) == (line, "-money")
    }
  }
}
