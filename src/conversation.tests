import ./details

fn after(detail: Detail, answer: Answer) -> Conversation {
  var talk = Conversation.new(Reply {})
  talk.record(Guess { detail, method: :fishing }, Reply { answer })
  talk
}

test "a no denies the guess, and a yes or a maybe doesn't" {
  for detail in details.all {
    for answer in Answer.all {
      expect after(detail, answer).has_denied(detail) == (answer is :deny)
    }
  }
}

test "no children means no teenager and no daughter" {
  talk = after(:probe(:parent), :deny)
  expect talk.has_denied(:fact(:teenagers))
  expect talk.has_denied(:probe(:full_house))
  expect talk.has_denied(:particular(:daughter))
  expect not talk.has_denied(:fact(:childless))
  expect not talk.has_denied(:probe(:eggshells))
}

test "no daughter leaves room for a son" {
  denials: List<Detail> = [:particular(:daughter)]
  talk = Conversation.new(Reply { denials, sure_denials: denials })
  expect details.all.filter(detail => talk.has_denied(detail)) == [Detail.particular(:daughter)]
}

test "denials from different turns add up" {
  var talk = Conversation.new(Reply { denials: [:fact(:grown_children)] })
  expect not talk.has_denied(:particular(:son))
  talk.record(Guess { detail: :probe(:full_house), method: :fishing }, Reply { answer: :deny })
  expect talk.has_denied(:particular(:son))
}

test "to be single is to deny a wife" {
  expect after(:fact(:single), :agree).has_denied(:particular(:wife))
  expect Conversation.new(Reply { hints: [:fact(:single)] }).has_denied(:particular(:wife))
  expect not after(:fact(:single), :doubt).has_denied(:particular(:wife))
}

test "a plain no to a marriage rules out a wife and a husband, and not the other way around" {
  unmarried = after(:particular(:marriage), :deny)
  expect unmarried.has_denied(:particular(:wife)) and unmarried.has_denied(:particular(:husband))
  expect not unmarried.has_denied(:fact(:settled))
  expect not after(:particular(:wife), :deny).has_denied(:particular(:marriage))
}

test "no ex means no breakup" {
  expect after(:particular(:former_love), :deny).has_denied(:fact(:heartbroken))
}

test "a partner rules out being single, and a child being child-free, and nothing else" {
  for (had, lack) in [(Detail.particular(:wife), Fact.single), (:probe(:full_house), :childless)] {
    for talk in [after(had, :agree), Conversation.new(Reply { hints: [had] })] {
      expect details.all.filter(detail => talk.has_denied(detail)) == [Detail.fact(lack)]
    }

    expect not after(had, :doubt).has_denied(:fact(lack))
  }
}

test "a yes that needn't mean a partner or a child rules nothing out" {
  talk = after(:probe(each(:busy_heart, :tired, :eggshells, :earning)), :agree)
  expect not details.all.any(detail => talk.has_denied(detail))
}

test "a no to having children, or a yes to having none, leaves nothing to doubt" {
  doubtful = Reply { denials: [:probe(:parent)] }
  for (detail, settling) in [(Detail.probe(:parent), Answer.deny), (:fact(:childless), :agree)] {
    for answer in [settling, :doubt] {
      var talk = after(detail, answer)
      talk.record(Guess { detail: :probe(:tired), method: :fishing }, doubtful)
      expect talk.has_denied(:fact(:childless)) == (answer is :doubt)
    }
  }
}

fn named(person: details.Particular, name: Str) -> Detail {
  :personal(Personal.new(:name(person), name))
}

test "a no to a personal detail denies it in any spelling, and denies nothing else" {
  for kind in [details.Kind.name(:daughter), :town, :trade] {
    talk = after(:personal(Personal.new(kind, "Cook")), :deny)
    expect talk.has_denied(:personal(Personal.new(kind, "COOK")))
    expect not talk.has_denied(:personal(Personal.new(kind, "Baker")))
    expect not talk.has_denied(named(:dog, "Cook"))
    expect not details.all.any(detail => talk.has_denied(detail))
  }
}

test "a name or a trade is ruled out by just what rules out its person or the job" {
  pairs = details.Particular.all.map(person => (named(person, "Sam"), Detail.particular(person)))
    + [(Detail.personal(Personal.new(:trade, "nurse")), Detail.probe(:earning))]
  for said in details.all {
    for talk in [after(said, :agree), after(said, :deny)] {
      for (personal, plain) in pairs { expect talk.has_denied(personal) == talk.has_denied(plain) }
      expect not talk.has_denied(:personal(Personal.new(:town, "Leeds")))
    }
  }
}
