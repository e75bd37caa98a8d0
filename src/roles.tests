test heard {
  "I'm a single mum"       => "+single +parent"
  "mum of two"             => "+parent"
  "I'm a dog mum"          => ""
  "Home, single dad"       => "+single +parent"
  "I'm a wife and mother"  => "+marriage"
  "I have a mum and a dad" => "+mother"
  "I slept like a baby"    => ""
}

test "what I say that I am is never somebody that I have" {
  for (roles, implied) in [
    ("mum, mom, mother, dad, father", "parent"),
    ("wife, husband", "marriage"),
    ("daughter, son, sister, brother, grandson, boss, manager, partner, teenager, kid", ""),
  ] {
    for role in roles.split(',') {
      for kind in ["a", "a new", "a very proud", "a stay-at-home", "a 40 year old", "the"] {
        for opening in ["I'm", "I am", "I'm just", "I'm also", "I'm 40 and", "yes, I love being"] {
          line = "{opening} {kind} {role}"
          expect "{line}: {hinted(line)}" == "{line}: {implied}"
        }

        line = "when I was {kind} {role}"
        expect "{line}: {hinted(line)}" == "{line}: "
      }
    }
  }
}
