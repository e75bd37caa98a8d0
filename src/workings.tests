import ./conversation { Reply }

const retired = Guess { detail: :fact(:retired), method: :deduction }

fn sample() -> Workings {
  var talk = Conversation.new(Reply { words: "To feed the cat.", hints: [:particular(:cat)] })
  talk.record(Guess { detail: :opener(:wary), method: :stock }, Reply { answer: :agree })
  talk.record(Guess { detail: :probe(:earning), method: :fishing }, Reply { answer: :deny })
  talk.record(Guess { detail: :probe(:boxes), method: :fishing }, Reply { answer: :doubt })
  talk.record(Guess { detail: :probe(:sized_up), method: :fishing }, Reply { answer: :deny })
  Workings.new(talk)
}

test "an echo is traced to the words that gave it away" {
  expect sample()
    .of_guess(Guess { detail: :particular(:cat), method: :echo(0) }, 5)
    .starts_with("You told me yourself, as you got in: \"To feed the cat.\"")
}

test "a deduction is traced to the answers that led to it" {
  expect sample().of_guess(retired, 5).ends_with("for what you said at light 2 and at light 4.")
  expect sample().of_guess(retired, 4).ends_with("for what you said at light 2.")
  expect not sample().of_guess(retired, 2).contains("what you said")
}

test "he gives the odds that he had before the answer, and then what it changed" {
  workings = sample()
  earning = Guess { detail: :probe(:earning), method: :fishing }
  expect workings.of_guess(earning, 2).contains(percent(Odds.new().of_any(earning.detail.covers())))
  expect workings.of_reply(1) is none
  expect workings.of_reply(2) is some(text)
    and text.starts_with("Your reply took \"you're retired\"")
}

test "a fact that the passenger stated isn't credited to arithmetic" {
  workings = Workings.new(Conversation.new(Reply { hints: [:fact(:retired)] }))
  expect workings.of_fact(:retired, 1) == "A safe bet, since you'd told me so as you got in."
}

test percent {
  0.004 => "under 1%"
  0.506 => "51%"
  0.996 => "over 99%"
}
