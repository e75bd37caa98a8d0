test heard {
  "single with no kids"                             => "+single -parent"
  "I'm 45 and single no kids"                       => "+single -parent"
  "Single with no kids, I don't go out"             => "+single -parent"
  "I'm single not married"                          => "+single -marriage"
  "I have a dog that doesn't bark"                  => "+dog"
  "I'm retired believe it or not"                   => "+retired"
  "I'm married no longer"                           => "-marriage"
  "I have a dog no I don't"                         => "-dog"
  "I'm married not widowed"                         => "+marriage -grief"
  "no kids, we're retired"                          => "+retired -parent"
  "I have no kids and am single"                    => "+single -parent"
  "Retired, so I don't go out much"                 => "+retired"
  "I have a mortgage. No, I don't have a mortgage." => "-money"
  "it's not because I'm married"                    => "-marriage"
  "I wish I was retired so I could have a dog"      => "-retired -dog"
  "I'm single, and kids, I can't stand them"        => "+single -parent"
  "I'm single, and kids? I never saw the point"     => "+single -parent"
  "I'm 45 and single though I don't mind"           => "+single"
  "I'm 45 and single life isn't for me"             => "-single"
  "I'm sort of retired I don't go out"              => "+retired"
  "I'm 60, retired, I wish"                         => "-retired"
  "I'd say I'm single with no kids"                 => "+single -parent"
  "You think I'm single? I'm not single."           => "-single"
  "Kids are out because I can't"                    => "-parent"
  "when I'm retired I won't go out"                 => "-retired"
  "I'd like a dog with no fleas"                    => "-dog"
  "I have a mortgage that isn't a problem"          => "-money"
  "I'm not married I'm single"                      => "+single -marriage"
  "no I don't I'm retired"                          => "+retired"
  "I'm not single I'm married"                      => "+marriage -single"
  "I'm not married I'm old and single"              => "+single -marriage"
  "I have no cat I have a dog and a son"            => "+dog +son -cat"
  "I have no cat I have no dog, or a son"           => "-cat -dog -son"
}

const denials_of_other_things = """
  with no cat; without a sister; no brother; not a cat in sight; so I don't go out much; so no;
  because I never had the choice; I don't have a cat; though I wouldn't recommend it; don't ask;
  and I have no pets; but nobody died; which isn't easy; but the cat isn't mine
  """

fn expect_both_to_count(first: Str, second: Str) {
  (one, other) = (in_line(first), in_line(second))
  expect not one.hints.is_empty()
  for line in ["{first} {second}", "{first}, {second}"] {
    both = in_line(line)
    expect (line, both.hints) == (line, one.hints + other.hints)
    expect (line, both.denied_or_dead()) == (line, one.denied_or_dead() + other.denied_or_dead())
  }
}

test "what I say of myself and what I go on to deny both count, as each does alone" {
  for first in ways_i_am.split(';') {
    for second in denials_of_other_things.split(';') { expect_both_to_count(first, second) }
  }
}

test "a denial that runs into what I say of myself counts as it would with a comma" {
  for first in denials_that_run_on.split(';') {
    for second in ways_i_am.split(';') {
      line = "{first} {second}"
      expect (line, in_line(line).hints) == (line, in_line(second).hints)
      expect (line, heard(line)) == (line, heard("{first}, {second}"))
    }
  }
}

test "a denial that reaches into an \"I'm\" or an \"I have\" is still a denial" {
  for opening in [
    "I don't think",
    "I don't recall",
    "it isn't true that",
    "it's not as if",
    "I never claimed",
    "no way",
    "neither",
  ] {
    for second in ways_i_am.replace("Well", "").split(';') {
      line = "{opening} {second}"
      found = in_line(line)
      expect (line, found.hints.size) == (line, 0)
      expect in_line(second).hints.all(hint => found.denials.has(hint))
    }
  }
}

test "a denial that comes after the very thing it denies is a denial" {
  for thing in ["kids", "a dog", "marriage", "money", "a job"] {
    for opening in ["", "I'm afraid", "I have to say", "I'm single and", "I'm retired so"] {
      for ending in [
        "isn't for me",
        "never happened",
        "I don't have",
        "without love is not for me",
      ] {
        line = "{opening} {thing} {ending}"
        expect (line, in_line(line).denied_or_dead()) == (line, in_line("not {thing}").denials)
      }
    }
  }
}

test "the last thing in a list of what I am or have isn't what I go on to deny" {
  for list in [
    "I'm old and retired",
    "I'm 70, single",
    "I have a wife and kids",
    "I've got a van, a dog",
  ] {
    for link in [" so", ", so", ",", " and", " but", "."] {
      line = "{list}{link} I don't go out much"
      expect (line, heard(line)) == (line, heard(list))
    }
  }
}

test "I can be single, retired or the like without what usually goes with it" {
  for standing in Standing.all {
    for link in [" without", ", but I don't have"] {
      line = "{standing.words}{link} {standing.lacking}"
      expect (line, in_line(line).hints) == (line, [standing.detail])
    }
  }
}

test "what I say that I am counts when I give it as the reason for a denial" {
  for standing in Standing.all {
    for opening in [
      "I don't go out because",
      "I have no plans as",
      "no actually",
      "my friend left so",
    ] {
      line = "{opening} {standing.words}"
      expect (line, in_line(line).hints) == (line, [standing.detail])
    }
  }
}
