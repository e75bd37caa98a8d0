fn reply_to(guessed: Detail, lines: [Str]) -> Reply {
  var reply = Reply {}
  for line in lines { add_line(edit reply, line, guessed) }
  reply
}

expect greeting("no idea, the airport")
  == Reply { words: "no idea, the airport", hints: [:particular(:journey)] }

test "a denial in a line that had no answer isn't forgotten" {
  expect reply_to(:probe(:tired), ["I haven't got a dog", "", "yes, it's my son"]) == Reply {
    words: "I haven't got a dog / yes, it's my son",
    answer: :agree,
    hints: [:particular(:son)],
    denials: [:particular(:dog)],
  }
}

test "an answer that the rest of the line contradicts isn't taken" {
  expect reply_to(:fact(:childless), ["no, no kids"]).answer is none
  expect reply_to(:fact(:childless), ["no, no kids", "yes"]).answer is :agree
  expect reply_to(:probe(:parent), ["no, no kids"]).answer is :deny
  expect reply_to(:probe(:parent), ["yeah, I never had kids"]).answer is none
}

test "a bare \"no kids\" is a denial, and he asks again for the answer" {
  expect reply_to(:probe(:parent), ["no kids"])
    == Reply { words: "no kids", denials: [:probe(:parent)] }
}

test "a plain answer counts, whatever the guess, and gives nothing else away" {
  for guessed in details.all {
    for (lines, answer) in [("yes y", Answer.agree), ("maybe m", :doubt), ("no n", :deny)] {
      for line in lines.words() {
        expect reply_to(guessed, [line]) == Reply { words: line, answer }
      }
    }
  }
}
