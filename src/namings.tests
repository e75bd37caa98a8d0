fn personal_heard(line: Str) -> Text {
  shown = in_line(line).personal.map(personal => match personal.kind {
    :name(person) => "{person.name} {personal.typed}"
    :town => "town {personal.typed}"
    :trade => "trade {personal.typed}"
  })

  shown.join(", ")
}

test personal_heard {
  "My daughter Rosie kept me up"              => "daughter Rosie"
  "My daughter Rosie won't sleep"             => "daughter Rosie"
  "I don't see my son Tom much"               => "son Tom"
  "my little girl Mary-Jane's party"          => "daughter Mary-Jane"
  "My wife Zoë thinks so, I don't"            => "wife Zoë"
  "my dog is called biscuit"                  => "dog biscuit"
  "my dog is called \"Biscuit\" and he bites" => "dog Biscuit"
  "My dog is called Rex not Max"              => "dog Rex"
  "I grew up in New York"                     => "town New York"
  "I was born in Leeds May 1980"              => "town Leeds"
  "I'm from St. Albans, I think"              => "town St. Albans"
  "I'm not from New York I'm from Leeds"      => "town Leeds"
  "I'M A NURSE"                               => "trade NURSE"
  "I'm a nurse with no kids"                  => "trade nurse"
  "I'm a nurse not a doctor"                  => "trade nurse"
  "I'm not a doctor I'm a nurse"              => "trade nurse"
  "I'm a vet my cat Tom knows. I'm from Hull" => "trade vet, cat Tom, town Hull"
}

test "near misses give no personal detail" {
  for line in [
    "my daughter kept me up",
    "my daughter rosie",
    "MY WIFE IS WAITING",
    "I see my son Tuesday",
    "Ask my wife. Home, please",
    "my wife I think",
    "my wife & Tom",
    "my ex wife Jane",
    "My sister's dog Rex bit me",
    "my sister's dog is called Rex",
    "my son's Spanish teacher",
    "my wifes Toyota",
    "my boss's Toyota",
    "my grandson Tom",
    "your dog Rex",
    "a friend of my son is called Tom",
    "my boss is called away a lot",
    "my dog's name is um...",
    "my daughter is called april",
    "my dog's name is not Rex",
    "I'm from leeds",
    "I was born in March",
    "my wife is from Leeds",
    "my sister is a nurse",
    "I was a nurse",
    "I used to work as a nurse",
    "I'm a retired nurse",
    "I'm a nurse's son",
    "I'm a doctor-to-be",
    "I'm a mess",
  ] {
    expect (line, personal_heard(line)) == (line, "")
  }
}

test "each of his words for somebody takes a name, in each form" {
  for (person, words) in [
    ("daughter", "daughter,little girl"),
    ("son", "son,little boy"),
    ("wife", "wife"),
    ("husband", "husband,hubby"),
    ("mother", "mother,mom,mum"),
    ("father", "father,dad"),
    ("sister", "sister"),
    ("brother", "brother"),
    ("boss", "boss,manager"),
    ("dog", "dog,puppy"),
    ("cat", "cat,kitten"),
  ] {
    for word in words.split(',') {
      for line in ["My {word} Sam rang", "my {word} is called Sam", "my {word}’s name is Sam now"] {
        expect (line, personal_heard(line)) == (line, "{person} Sam")
      }
    }
  }
}

test "he knows at least forty trades, in each form, and none is a cue" {
  trades = cues.trades.split(',').map(trade => trade.words().list().join(" "))
  expect Set.of(trades).size >= 40
  for trade in trades {
    expect (trade, heard(trade)) == (trade, "")
    for lead in ["I'm a", "I am an", "I work as a", "I work as an"] {
      expect personal_heard("{lead} {trade} at night") == "trade {trade}"
    }
  }
}

test "a town or a trade is heard just where being married would be" {
  for (frame, is_meant) in [
    ("yes _", true),
    ("no _", true),
    ("no mate _", true),
    ("no actually _", true),
    ("I have no kids _", true),
    ("I don't because _", true),
    ("_ so I don't go out", true),
    ("my sister isn't, but _", true),
    ("How did you know _? No way!", true),
    ("if _", false),
    ("when _ I'll rest", false),
    ("I hope _", false),
    ("I wish _", false),
    ("you think _", false),
    ("I don't think _", false),
    ("it's not that _", false),
    ("my sister said _", false),
    ("_, just kidding", false),
    ("_? No", false),
    ("_ no longer", false),
    ("_. Well, not any more", false),
  ] {
    expect in_line(frame.replace("_", "I'm married")).hints.has(:particular(:marriage)) == is_meant
    for said in ["I'm a nurse", "I work as a nurse", "I'm from Leeds", "I was born in New York"] {
      line = frame.replace("_", said)
      found = in_line(line)
      expect (line, found.personal.size == 1) == (line, is_meant)
      expect (line, found.personal.any(personal => found.denies(personal))) == (line, false)
    }
  }
}

expect heard("I work as a nurse not a doctor") == "+earning"
