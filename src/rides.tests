// Whole rides, for the tests of other modules.
import ./conversation { Answer, Conversation, Guess, Reply }
import ./driver
import ./lives { Life }

// `reply_to` is given the light's number and the guess.
pub fn ride(greeting: Reply, reply_to: fn(Int, Guess) -> Reply) -> Conversation {
  var talk = Conversation.new(greeting)
  while driver.next_guess(talk) is some(guess) {
    talk.record(guess, reply_to(talk.turns.size, guess))
  }

  talk
}

pub fn always_answering(answer: Answer) -> Conversation {
  ride(Reply {}, (_, _) => Reply { answer })
}

// The passenger agrees with the openers, answers the rest truthfully and lets nothing slip.
pub fn honest(life: Life) -> Conversation {
  ride(Reply {}, (_, guess) => {
    is_true = guess.detail is :opener(_) or life.has_any(guess.detail.covers())
    Reply { answer: if is_true { :agree } else { :deny } }
  })
}

pub fn guesses(talk: Conversation) -> List<Guess> { talk.turns.filter_map(turn => turn.guess) }
