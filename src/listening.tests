import ./conversation { Answer, Conversation, Guess, Turn }
import ./lives { Fact }
import ./odds { Odds }

fn greeted(line: Str) -> Reply {
  var cast = Cast.new()
  greeting(line, edit cast)
}

fn reply_to(guessed: Detail, lines: [Str]) -> Reply {
  var reply = Reply {}, cast = Cast.new()
  for line in lines { add_line(edit reply, line, guessed, edit cast) }
  reply
}

// For all he knows, the word after a "no" is a name, a town or a trade.
fn as_any_kind(word: Str) -> Set<Text> { Set.of([Text(word), "from {word}", "a {word}"]) }

expect greeted("no idea, the airport") == Reply {
  words: "no idea, the airport",
  hints: [:particular(:journey)],
  stated: [:particular(:journey)],
  denied_phrases: as_any_kind("idea"),
}

test "a denial in a line that had no answer isn't forgotten" {
  expect reply_to(:probe(:tired), ["I haven't got a dog", "", "yes, it's my son"]) == Reply {
    words: "I haven't got a dog / yes, it's my son",
    answer: :agree,
    hints: [:particular(:son)],
    stated: [:particular(:son)],
    denials: [:particular(:dog)],
    sure_denials: [:particular(:dog)],
  }
}

test "an answer that the rest of the line contradicts isn't taken" {
  expect reply_to(:fact(:childless), ["no, no kids"]).answer is none
  expect reply_to(:fact(:childless), ["no, no kids", "yes"]).answer is :agree
  expect reply_to(:probe(:parent), ["no, no kids"]).answer is :deny
  expect reply_to(:probe(:parent), ["yeah, I never had kids"]).answer is none
}

test "a bare \"no kids\" is a denial, and he asks again for the answer" {
  expect reply_to(:probe(:parent), ["no kids"]) == Reply {
    words: "no kids",
    denials: [:probe(:parent)],
    sure_denials: [:probe(:parent)],
    denied_phrases: as_any_kind("kids"),
  }
}

test "a plain answer counts, whatever the guess, and gives nothing else away" {
  for guessed in details.all {
    for (lines, answer) in [("yes y", Answer.agree), ("maybe m", :doubt), ("no n", :deny)] {
      for line in lines.words() {
        expect reply_to(guessed, [line]) == Reply { words: line, answer }
      }
    }
  }
}

table Thing  | words: Str     | detail: Detail         | opposites: [Fact] {
  kids       | "kids"         | :probe(:parent)        | [:childless]
  child      | "a child"      | :probe(:parent)        | [:childless]
  baby       | "a baby"       | :fact(:small_children) | [:childless]
  son        | "a son"        | :particular(:son)      | [:childless]
  partner    | "a partner"    | :probe(:coupled)       | [:single]
  girlfriend | "a girlfriend" | :probe(:coupled)       | [:single]
  wife       | "a wife"       | :particular(:wife)     | [:single]
  job        | "a job"        | :probe(:earning)       | [:retired, :between_jobs]
  debts      | "debts"        | :fact(:money)          | []
  insomnia   | "insomnia"     | :probe(:lying_awake)   | []
}

// Puts the thing in place of the _.
fn Thing.said_in(self, frame: Str) -> Conversation {
  Conversation.new(greeted(frame.replace("_", @words).replace("no a ", "no ")))
}

test "a denial that's narrowed or somebody else's keeps him off both sides, and teaches him nothing" {
  frame = each(
    "no _ tonight",
    "Tonight, I have no _",
    "I don't have _ with me",
    "I don't have _ at home",
    "I don't have _ to speak of",
    "I don't have _, at weekends",
    "I don't have _. Not until Monday.",
    "I don't have _, sometimes",
    "I don't always have _",
    "I didn't have _",
    "I had no _",
    "I don't want _",
    "I wish I had no _",
    "if I had no _",
    "I'm never without _",
    "no _?",
    "_? Not tonight",
    "_? Not sure",
    "my sister has no _",
    "I have a sister with no _",
    "Sister never had _",
    "Sam doesn't have _",
    "Sam? no _",
    "Does Sam have _? No.",
    "you have no _",
    "they don't have _",
  )
  for thing in Thing.all {
    talk = thing.said_in(frame)
    line = talk.turns[0].reply.words
    hinted = Conversation.new(Reply { hints: talk.turns[0].reply.hints })
    expect (line, Odds.after(talk.turns) == Odds.after(hinted.turns)) == (line, true)
    expect (line, talk.has_denied(thing.detail)) == (line, true)
    expect (line, thing.opposites.all(fact => talk.has_denied(:fact(fact)))) == (line, true)
  }
}

test "a doubtful denial doesn't undo what a hint in the same line teaches him" {
  thing = each(Thing.all)
  expect Odds.after(thing.said_in("I have _. Sam has no _").turns)
    == Odds.after(thing.said_in("I have _").turns)
}

// He could pass those two by doubting everything.
test "a plain denial teaches him as much as a no to his guess, and leaves him the opposite" {
  frame = each(
    "no _",
    "I have no _",
    "I don't have _",
    "we haven't got _",
    "I've never had _",
    "I don't have _ any more",
    "_? Nope",
    "_? God, no.",
    "Home. I have no _.",
    "Sam has no _. I have no _",
    "maybe, I have no _",
    "Hmm, not really, and I don't have _",
    "no I don't have _",
    "I don't have a dog or _",
  )
  for thing in Thing.all {
    talk = thing.said_in(frame)
    line = talk.turns[0].reply.words
    guess = Guess { detail: thing.detail, method: :fishing }
    after_a_no = Odds.after([Turn { guess, reply: Reply { answer: :deny } }])
    expect (line, Odds.after(talk.turns) == after_a_no) == (line, true)
    expect (line, thing.opposites.any(fact => talk.has_denied(:fact(fact)))) == (line, false)
  }
}

// Which of the opposites he could still assert, after a greeting and one reply.
fn left_to_him(first: Str, second: Str) -> Text {
  guess = Guess { detail: :opener(:wary), method: :stock }
  var talk = Conversation.new(greeted(first))
  talk.record(guess, reply_to(guess.detail, [second]))
  [Fact.single, :childless, :retired, :between_jobs]
    .filter(fact => not talk.has_denied(:fact(fact)))
    .map(fact => fact.name)
    .join(" ")
}

test "only the sure denial or the opposite itself settles a doubt, whichever comes first" {
  doubts = "No wife, no kids and no job today"
  for (line, left) in [
    ("maybe", ""),
    ("I have no kids", "childless"),
    ("I'm child-free", "childless"),
    ("I have no daughter", ""),
    ("I have no wife", "single"),
    ("I have no partner", "single"),
    ("I'm single", "single"),
    ("I have no job", "retired between_jobs"),
    ("I'm retired", "retired"),
    ("I was laid off", "between_jobs"),
    ("it's about my pension", ""),
    ("I have a job interview", ""),
    ("I have a son. I have no kids", ""),
  ] {
    expect (line, left_to_him(doubts, line)) == (line, Text(left))
    expect (line, left_to_him(line, doubts)) == (line, Text(left))
  }
}

test "a yes that denies the name or its person isn't taken" {
  rosie: Detail = :personal(details.Personal.new(:name(:daughter), "Rosie"))
  expect reply_to(rosie, ["yes, but she isn't rosie"]).answer is none
  expect reply_to(rosie, ["yes, I have no daughter"]).answer is none
  expect reply_to(rosie, ["yes, Rosie, not Kate"]).answer is :agree
  expect reply_to(rosie, ["no, not Rosie"]).answer is :deny
}

test "a personal detail in a line that had no answer isn't forgotten, and nor is its denial" {
  reply = reply_to(:probe(:tired), ["I'm a nurse, not a vet", "yes, I'm from Hull"])
  expect reply.personal.map(personal => personal.phrase) == ["a nurse", "from hull"]
  expect reply.denied_phrases.has("a vet")
}

fn odds_after(line: Str) -> Odds { Odds.after(Conversation.new(greeted(line)).turns) }

test "a trade moves his odds as a job does, a name as its person does, and a town not at all" {
  for (personal, plain) in [
    ("I'm a nurse", "I have a job"),
    ("I work as a nurse. I'm a cook", "I have a job"),
    ("I'm a nurse, not working today", "I have a job"),
    ("I'm a nurse. I left my job", "I left my job"),
    ("I'm a nurse. Well, not a nurse", "home"),
    ("my daughter Rosie and my daughter Kate", "my daughter"),
    ("my boss's name is Tom", "my boss"),
    ("it's not my son Tom tonight", "home"),
    ("my puppy's name is Money", "my puppy"),
    ("I grew up in Leeds", "home"),
    ("I'm from Money", "home"),
  ] {
    expect (personal, odds_after(personal) == odds_after(plain)) == (personal, true)
  }
}

type Mark = Char where it is '.' | '?' | '!' | ' '

test "a pardon, in any capitals and with any marks at its end, adds only its words to my reply" (
  capitals: [Bool; 14],
  marks: List<Mark>,
  guessed: Detail,
) {
  for phrase in ["pardon", "sorry", "what", "come again", "say that again"] {
    var line = ""
    for at in 0..phrase.size {
      letter = phrase[at..at + 1]
      line.add(if capitals[at] { letter.upper_ascii() } else { letter })
    }

    for mark in marks { line.push_char(mark) }
    expect is_pardon(line) and reply_to(guessed, [line]) == Reply { words: line }
  }
}

test "a line with anything more or less isn't a pardon" {
  for line in [
    "", "?", "eh?", "again", "pardon me", "sorry, what?", "whatever", "pardon,", "...what",
  ] {
    expect (line, is_pardon(line)) == (line, false)
  }
}

test "no wording of a death changes my answer, whatever he guessed" {
  death = each(
    "died",
    "died not long ago",
    "passed away",
    "was put to sleep",
    "is no longer alive",
    "is no longer with us",
  )
  bill: Detail = :personal(details.Personal.new(:name(:husband), "Bill"))
  for guessed in details.all + [bill] {
    for who in [
      "my husband", "my partner", "my child", "the baby", "the dog", "Mum", "Bill", "he",
    ] {
      for (word, answer) in [("yes", Answer.agree), ("no", :deny)] {
        line = "{word}, {who} {death}"
        expect "{line}: {reply_to(guessed, [line]).answer == answer}" == "{line}: true"
      }
    }
  }

  // With no punctuation, any "not" leaves a yes unclear, death or no death.
  for line in ["yes my husband {death}", "yes but he {death}"] {
    expected: Answer? = if death.contains("not") { none } else { :agree }
    expect reply_to(bill, [line]).answer == expected
  }
}

expect reply_to(:probe(:side_of_bed), ["yes, but I'm a widow now"]).answer is :agree

test "a denial beside a death still contradicts a yes" {
  rosie: Detail = :personal(details.Personal.new(:name(:daughter), "Rosie"))
  expect reply_to(:particular(:dog), ["yes, I have no dog. My dad died"]).answer is none
  expect reply_to(rosie, ["yes, but she isn't Rosie. My dad died"]).answer is none
}

test "a pardon doesn't change who he takes to have died" {
  (cat, dog, death) = ("my cat is called Pardon", "my dog", "yes, he died")
  expect reply_to(:probe(:tired), [cat, dog, "pardon", death]).dead
    == reply_to(:probe(:tired), [cat, dog, death]).dead
}
