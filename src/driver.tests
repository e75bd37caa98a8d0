import ./cast { Cast }
import ./conversation { Answer, Reply }
import ./cues
import ./listening
import ./lives
import ./rides

test "he opens with two stock lines, and only then starts fishing" {
  guesses = rides.guesses(rides.always_answering(each(Answer.all)))
  expect guesses[..2].all(guess => guess.detail is :opener(_) and guess.method is :stock)
  expect guesses[2].method is :fishing
}

// The claim about his opening needs an opener that hasn't been denied.
test "to deny everything else leaves him his openers" {
  others = details.all.filter(detail => detail is not :opener(_))
  phrases = others.map(detail => "{cues.for_detail(detail)},{cues.for_denial(detail)}")
    + cues.Group.all.map(group => Text(group.phrases))
  var cast = Cast.new()
  greeting = listening.greeting(phrases.join(",").replace(",", ". Not "), edit cast)
  expect greeting.denials.size > 40 and not greeting.denials.any(denied => denied is :opener(_))

  guesses = rides.guesses(rides.ride(greeting, (_, _) => Reply { answer: :deny }))
  expect guesses[..2].all(guess => guess.detail is :opener(_))
}

test "another greeting gets another opener" {
  home = next_guess(Conversation.new(Reply { words: "home" }))
  town = next_guess(Conversation.new(Reply { words: "town" }))
  expect home != town
}

test "he has something to say at every light, even if every answer is the same" {
  expect rides.guesses(rides.always_answering(each(Answer.all))).size == lights
}

test "no remark that he could have made would have taught him more" (answers: [Answer; 16]) {
  var talk = Conversation.new(Reply {})
  while next_guess(talk) is some(guess) {
    odds = Odds.after(talk.turns)
    if guess.method is :fishing {
      for probe in Probe.all {
        if talk.has_denied(:probe(probe)) or talk.has_guessed(:probe(probe)) { continue }
        expect odds.expected_bits(:probe(probe)) <= odds.expected_bits(guess.detail)
      }
    }

    talk.record(guess, Reply { answer: answers[talk.turns.size - 1] })
  }
}

test "an honest passenger's answers narrow the field at least tenfold" {
  talk = rides.honest(lives.all[each(0..20) * 167])
  expect Odds.after(talk.turns).lives_in_play() < Odds.new().lives_in_play() / 10.0
}

// The passenger says maybe to everything, and adds `extra` at one light.
fn ride_with(greeting: Reply, light: Int, extra: Reply) -> List<Guess> {
  talk = rides.ride(greeting, (at, _) => {
    if at == light { Reply { ..extra, answer: :doubt } } else { Reply { answer: :doubt } }
  })

  rides.guesses(talk)
}

test "a hint comes back three lights later, once" {
  guesses = ride_with(Reply {}, 4, Reply { hints: [:particular(:dog)] })
  expect guesses[7 - 1] == Guess { detail: :particular(:dog), method: :echo(4) }
  expect guesses.count(guess => guess.detail is :particular(_)) == 1
}

test "hints come back at every other light, with people first" {
  guesses = ride_with(Reply { hints: [:fact(:money), :particular(:son)] }, 0, Reply {})
  expect guesses[2] == Guess { detail: :particular(:son), method: :echo(0) }
  expect guesses[3].method is :fishing
  expect guesses[4] == Guess { detail: :fact(:money), method: :echo(0) }
}

test "a hint that's denied in the meantime never comes back" {
  guesses = ride_with(Reply { hints: [:particular(:son)] }, 2, Reply { denials: [:probe(:parent)] })
  expect not guesses.any(guess => guess.detail is :particular(_))
}

test "most of what he deduces about an honest passenger is right" {
  var hits = 0, total = 0, last_hits = 0
  for sample in 0..100 {
    life = lives.all[sample * 331 % lives.all.size]
    talk = rides.honest(life)
    deduced = talk.turns.filter(turn => turn.guess?.method is :deduction)
    expect deduced.size >= 3
    total += deduced.size
    hits += deduced.count(turn => turn.reply.answer is :agree)
    if talk.turns[lights].reply.answer is :agree { last_hits += 1 }
  }

  expect hits * 100 >= total * 75 and last_hits >= 80
}

test "he doesn't pass off as a deduction what he was just told" {
  guesses = ride_with(Reply {}, lights - 1, Reply { hints: [:fact(:retired)] })
  expect not guesses.any(guess => guess.detail is :fact(:retired))
}

test "an honest passenger's answers never rule out anything that's true" {
  life = lives.all[each(0..20) * 167]
  talk = rides.honest(life)
  expect not life.facts.any(fact => talk.has_denied(:fact(fact)))
}

test "a passenger who denies everything up front leaves him nothing to say" {
  expect next_guess(Conversation.new(Reply { denials: details.all })) is none
}
