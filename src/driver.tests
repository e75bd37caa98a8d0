import ./conversation { Answer, Reply }
import ./lives
import ./rides

test "he opens with two stock lines, and only then starts fishing" {
  guesses = rides.guesses(rides.always_answering(each(Answer.all)))
  expect guesses[..2].all(guess => guess.detail is :opener(_) and guess.method is :stock)
  expect guesses[2].method is :fishing
}

test "another greeting gets another opener" {
  home = next_guess(Conversation.new(Reply { words: "home" }))
  town = next_guess(Conversation.new(Reply { words: "town" }))
  expect home != town
}

test "he has something to say at every light, even if every answer is the same" {
  expect rides.guesses(rides.always_answering(each(Answer.all))).size == lights
}

test "no remark that he could have made would have taught him more" (answers: [Answer; 16]) {
  var talk = Conversation.new(Reply {})
  while next_guess(talk) is some(guess) {
    odds = Odds.after(talk.turns)
    if guess.method is :fishing {
      for probe in Probe.all {
        if talk.has_denied(:probe(probe)) or talk.has_guessed(:probe(probe)) { continue }
        expect odds.expected_bits(:probe(probe)) <= odds.expected_bits(guess.detail)
      }
    }

    talk.record(guess, Reply { answer: answers[talk.turns.size - 1] })
  }
}

test "an honest passenger's answers narrow the field at least tenfold" {
  talk = rides.honest(lives.all[each(0..20) * 167])
  expect Odds.after(talk.turns).lives_in_play() < Odds.new().lives_in_play() / 10.0
}
