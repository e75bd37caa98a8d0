test heard {
  "my sister has kids" => "+sister"
  "my friend's dog"    => ""
  "my dad is ill"      => "+father +illness"
}

test "what's somebody else's, or only wished for, is no hint" {
  for opening in [
    "my uncle has",
    "my colleague has a van and",
    "do you have",
    "I'd like",
    "I'm going to get",
    "if I had",
    "when I have",
    "I'm looking for",
    "my neighbour's got",
  ] {
    for thing in ["a dog", "a tabby cat", "two kids", "a girlfriend", "a baby", "a good boss"] {
      line = "{opening} {thing}"
      expect "{line}: {hinted(line)}" == "{line}: "
      expect (thing, in_line("I have {thing}").hints.size) == (thing, 1)
    }
  }
}

test "what somebody else is, or I once was or will be, is no hint" {
  for opening in [
    "John is", "are you", "you're", "my aunt is old and", "I was", "we were", "I hope to be",
    "I'm nearly", "I'm hardly", "formerly", "once I'm",
  ] {
    for state in ["single", "married", "retired", "separated", "a student", "self-employed"] {
      line = "{opening} {state}"
      expect "{line}: {hinted(line)}" == "{line}: "
      expect (state, in_line("we're {state}").hints.size) == (state, 1)
    }
  }
}

type Stranger = mate | sarah | landlord | team | tooth

test "what's said of somebody that he has no word for is no hint" (who: Stranger) {
  for thing in ["a dog", "two kids", "a new job", "a girlfriend"] {
    for line in ["{who.name} has {thing}", "my {who.name}'s got {thing}"] {
      expect "{line}: {hinted(line)}" == "{line}: "
    }
  }

  for state in ["single", "retired", "married", "moved", "fell out", "got laid off", "broke up"] {
    for line in ["{who.name}'s {state}", "my {who.name} {state}", "the {who.name} {state}"] {
      expect "{line}: {hinted(line)}" == "{line}: "
    }

    expect (state, in_line("yes we {state}").hints.size) == (state, 1)
  }
}

test "a figure of speech is no hint" {
  for line in [
    "home, boss",
    "thanks brother",
    "yes baby",
    "I love dogs",
    "I'm allergic to cats",
    "I'm a dog person",
    "I teach children",
    "my mother-in-law",
    "my business partner",
    "mum's the word",
    "my phone died",
    "keep moving",
    "the post office",
    "a single ticket",
    "it's far from here",
    "how's your wife",
    "good job",
    "I pay into a pension",
    "it's two miles from here",
    "it's raining cats and dogs",
    "my former boss",
  ] {
    expect (line, heard(line)) == (line, "")
  }
}

test "a \"good job\" that starts a sentence adds no hint to it, and takes none away" {
  for before in ["", "Home. ", "yes, ", "Well ", "it's cold but "] {
    for rest in "it's dry in here; you came; it isn't far; my wife drives; I'm retired".split(';') {
      line = "{before}good job {rest}"
      expect "{line}: {hinted(line)}" == "{line}: {hinted(rest)}"
    }
  }

  for line in ["I have a good job now", "I've a very good job", "Good job I have a job"] {
    expect "{line}: {hinted(line)}" == "{line}: earning"
  }
}

// He could keep every hint honest by taking none, so these are hints that he mustn't lose.
test hinted {
  "Home, to feed the cat"                     => "cat"
  "off to see Mum"                            => "mother"
  "I'm picking up the kids"                   => "parent"
  "I'm visiting Mum"                          => "mother"
  "I'm a bit worried about Dad"               => "father"
  "I'm a nurse with two kids"                 => "parent earning"
  "I'm just like my mother"                   => "mother"
  "I have a son of three"                     => "son"
  "I'm visiting Mum and Dad"                  => "mother father"
  "I'm meeting my wife and daughter"          => "wife daughter"
  "I'm late, the kids were slow"              => "parent"
  "I do have kids"                            => "parent"
  "my wife and I are retired"                 => "wife retired"
  "my boss is a pain and the kids are worse"  => "boss parent"
  "my eldest son"                             => "son"
  "I have two teenage daughters"              => "teenagers daughter"
  "my lazy ginger cat"                        => "cat"
  "married with kids"                         => "marriage parent"
  "I have a wife and son"                     => "wife son"
  "my wife and son"                           => "wife son"
  "I'd like my wife to hear that"             => "wife"
  "I'd like the airport"                      => "journey"
  "how did you know about the dog?"           => "dog"
  "we just had a baby"                        => "small_children"
  "I was laid off"                            => "between_jobs"
  "I'm glad to be single"                     => "single"
  "I'm seeing someone"                        => "coupled"
  "my girlfriend dumped me"                   => "coupled heartbroken"
  "my sister has a dog and I have a cat"      => "sister cat"
  "I don't have a minute, the kids see to it" => "parent"
  "not sure, money or something"              => "money"
  "I can't pay the rent or the bills"         => "money"
}
