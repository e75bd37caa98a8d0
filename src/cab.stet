// The ride itself: the driver speaks, the passenger replies, and it all goes on the record.
import ./answers
import ./cast { Cast, has_all_named }
import ./contradictions { contradicts, gives_what_was_denied }
import ./conversation { Conversation, Guess, Reply, Turn, was_denied }
import ./driver
import ./listening
import ./mentions
import ./page
import ./passenger { Passenger }
import ./patter
import ./script

const scene = "Rain, and one cab with its light on. The driver finds you in the mirror."

const welcome = "Evening. Where to, and what's got you out on a night like this?"

const boast = """
  Right you are. That's {driver.lights} sets of lights. I read people, you know. It's a sort of
  gift. I'll have your whole life before the last one turns green.
  """

const instructions = """
  (Answer yes, maybe or no, or y, m or n, and say as much more as you like. Type pardon to hear a
  remark again, or quit to get out early.)
  """

const asking_again = "The engine's loud up here. Was I right? Yes, maybe or no?"
const arrival = "The last light turns green. He rolls to the curb, and switches off the wipers."

pub fn ride(edit passenger: Passenger) -> Conversation {
  // Each guess is chosen from a record of all that I've typed so far, and so is the fortune.
  claim before driver.next_guess(talk) { has_all_that_was_typed(talk.turns) }
  claim if succeeds { has_all_that_was_typed(result.turns) }
  claim before driver.next_guess(talk) { has_all_the_dead(talk.turns) }
  claim if succeeds { has_all_the_dead(result.turns) }

  // The ride goes on until I leave or he has no guess left.
  claim if succeeds { passenger.has_left or last driver.next_guess returned none }

  // He stops at a light only with the guess that he chose. All else that's printed is fixed.
  claim before stop_at_light(talk, guess, _, _) {
    last driver.next_guess(known) returned chosen and known == talk and chosen == guess
  }

  claim before Console.print(text) {
    is_scenery(text)
      or (last driver.next_guess(talk) returned some(guess)
        and is_said_at(talk.turns.size, guess, text))
  }

  claim never uses Stdout except [Console.print]

  // The record has my greeting and the turn from each light, and nothing else adds to it.
  claim before Conversation.new(greeting) {
    is_faithful(greeting) and is_rightly_sure(greeting) and is_rightly_personal(greeting)
  }

  claim never uses Conversation.record except [stop_at_light]
  claim if succeeds {
    every stop_at_light(talk, _, _, _) returned _ { talk.turns.is_prefix_of(result.turns) }
  }

  Console.print(page.heading("The taxi rank"))
  Console.print(page.paragraph(scene))
  Console.print(page.speech(welcome))
  var cast = Cast.new()
  greeting = if passenger.next_line() is some(line) {
    listening.greeting(line, edit cast)
  } else {
    Reply {}
  }

  var talk = Conversation.new(greeting)
  if passenger.has_left { return talk }

  Console.print(page.speech(boast))
  Console.print(page.paragraph(instructions))
  while not passenger.has_left and driver.next_guess(talk) is some(guess) {
    invariant has_all_that_was_typed(talk.turns)
    invariant has_all_the_dead(talk.turns)

    stop_at_light(edit talk, guess, edit passenger, edit cast)
  }

  Console.print(if passenger.has_left { "\nHe pulls over." } else { "\n{page.paragraph(arrival)}" })
  talk
}

fn stop_at_light(
  edit talk: Conversation,
  guess: Guess,
  edit passenger: Passenger,
  edit cast: Cast,
) {
  proved require not was_denied(talk.turns, guess.detail)
  proved require conversation.is_rightly_credited(talk.turns, guess)
  claim if succeeds {
    talk.turns.last() is some(turn)
      and talk.turns == old talk.turns + [turn]
      and turn.guess == guess
      and is_faithful(turn.reply)
      and is_rightly_sure(turn.reply)
      and is_rightly_personal(turn.reply)
      and has_its_dead(turn.reply)
  }

  // I've been shown the guess by the time that I answer it.
  claim before Passenger.next_line(_) {
    Console.print(page.speech(script.for_detail(guess.detail).line)) called
  }

  claim before Console.print(text) { is_said_at((old talk.turns).size, guess, text) }
  claim before patter.reaction(_, answer, _, _) {
    last await_reply returned given and given.answer == answer
  }

  // If my reply leaves the guess denied, he can only back away from it.
  claim if succeeds and was_denied(talk.turns, guess.detail) {
    every patter.reaction returned said {
      said == script.for_detail(guess.detail).recovery or said == patter.letting_it_drop
    }
  }

  light = talk.turns.size
  Console.print(light_heading(light))
  Console.print(page.speech(script.for_detail(guess.detail).line))
  reply = await_reply(edit talk, guess, edit passenger, edit cast)
  heard = reply.answer
  earlier = talk.turns.count(turn => turn.reply.answer == heard)
  talk.record(guess, reply)
  if heard is some(answer) {
    is_denied = talk.has_denied(guess.detail)
    Console.print(page.speech(patter.reaction(guess, answer, is_denied, earlier)))
  }
}

fn light_heading(light: Size) -> Text {
  page.heading("Light {light} of {driver.lights}: {patter.street(light)}")
}

// Asks until there's a clear answer, or the passenger leaves.
fn await_reply(
  edit talk: Conversation,
  guess: Guess,
  edit passenger: Passenger,
  edit cast: Cast,
) -> Reply {
  proved require not was_denied(talk.turns, guess.detail)
  proved require conversation.is_rightly_credited(talk.turns, guess)
  claim is_faithful(result)
  claim is_rightly_sure(result)
  claim is_rightly_personal(result)
  claim has_its_dead(result)

  // A guess only goes unanswered if I leave.
  claim if succeeds and result.answer is none { passenger.has_left }

  // However often I ask, no light is used up.
  claim identical(talk, old talk)

  // A pardon gets the remark again unless it's denied by now. Anything else gets the engine.
  claim before Console.print(text) {
    last Passenger.next_line returned some(line)
      and last listening.add_line(so_far, _, _, _) returned _
      and is_faithful(so_far)
      and is_rightly_sure(so_far)
      and is_rightly_personal(so_far)
      and has_its_dead(so_far)
      and if listening.is_pardon(line)
          and not was_denied((old talk.turns) + [Turn { guess, reply: so_far }], guess.detail) {
            text == page.speech(script.for_detail(guess.detail).line)
          } else {
            text == page.speech(asking_again)
          }
  }

  // Whatever `was_denied` comes to mean, he repeats nothing that goes against what I've said.
  claim before Console.print(text) {
    text == page.speech(asking_again)
      or (last listening.add_line(so_far, _, _, _) returned _
        and not goes_against((old talk.turns) + [Turn { guess, reply: so_far }], guess))
  }

  // He replies to each line before he waits for another.
  claim before Passenger.next_line(_) {
    after Passenger.next_line(_) returned _ { Console.print called }
  }

  var reply = Reply {}
  while passenger.next_line() is some(line) {
    invariant identical(talk, old talk)
    invariant is_faithful(reply) and reply.answer is none
    invariant is_rightly_sure(reply)
    invariant is_rightly_personal(reply)
    invariant has_its_dead(reply)

    listening.add_line(edit reply, line, guess.detail, edit cast)
    if reply.answer is not none { break }

    // To repeat a guess is to assert it, and an earlier line at this light may have denied it.
    if listening.is_pardon(line) and not talk.would_deny(guess, edit reply) {
      proof contradictions.are_denied(talk.turns + [Turn { guess, reply }])
      Console.print(page.speech(script.for_detail(guess.detail).line))
    } else {
      Console.print(page.speech(asking_again))
    }
  }

  reply
}

spec fn goes_against(turns: [Turn], guess: Guess) -> Bool {
  contradicts(turns, guess.detail)
    or (guess.detail is :personal(given) and gives_what_was_denied(turns, given))
}

// Whether a reply is true to the lines that have been read: its answer is the last line's, it has
// every hint and denial in any of them, and it has no others. Its words have the line that gave
// each hint.
spec fn is_faithful(reply: Reply) -> Bool {
  (if reply.answer is some(answer) {
    last Passenger.next_line returned some(line) and answers.answer_in(line) == answer
  })
    and (every Passenger.next_line returned typed {
      if typed is some(line) {
        (every hint in mentions.in_line(line).hints { reply.hints.has(hint) })
          and (every denied in mentions.in_line(line).denials { reply.denials.has(denied) })
      }
    })
    and (every hint in reply.hints {
      any Passenger.next_line returned some(line) {
        mentions.in_line(line).hints.has(hint) and reply.words.contains(line)
      }
    })
    and (every denied in reply.denials {
      any Passenger.next_line returned some(line) { mentions.in_line(line).denials.has(denied) }
    })
}

// Whether a reply is sure of just the denials that its lines are, and states only what they do.
spec fn is_rightly_sure(reply: Reply) -> Bool {
  (every Passenger.next_line returned typed {
    if typed is some(line) {
      every sure in mentions.in_line(line).sure_denials { reply.sure_denials.has(sure) }
    }
  })
    and (every sure in reply.sure_denials {
      any Passenger.next_line returned some(line) { mentions.in_line(line).sure_denials.has(sure) }
    })
    and (every hint in reply.stated {
      any Passenger.next_line returned some(line) { mentions.in_line(line).stated.has(hint) }
    })
}

// Whether a reply has each denial of a personal detail that its lines have, and only personal
// details that one of them gave. Its words have that line.
spec fn is_rightly_personal(reply: Reply) -> Bool {
  (every Passenger.next_line returned typed {
    if typed is some(line) {
      every phrase: Text {
        if mentions.in_line(line).denied_phrases.has(phrase) { reply.denied_phrases.has(phrase) }
      }
    }
  })
    and (every personal in reply.personal {
      any Passenger.next_line returned some(line) {
        mentions.in_line(line).personal.has(personal) and reply.words.contains(line)
      }
    })
}

// Whether a reply has everybody that its lines name beside a death, or that he has tied one to.
spec fn has_its_dead(reply: Reply) -> Bool {
  (every Passenger.next_line returned typed {
    if typed is some(line) { has_all_named(reply.dead, line, mentions.in_line(line)) }
  }) and every Cast.hear returned dead { reply.dead.has_all(dead) }
}

spec fn has_all_the_dead(turns: [Turn]) -> Bool {
  (every Passenger.next_line returned typed {
    if typed is some(line) {
      any turn in turns { has_all_named(turn.reply.dead, line, mentions.in_line(line)) }
    }
  })
    and every Cast.hear returned dead {
      any turn in turns { turn.reply.dead.has_all(dead) }
    }
}

spec fn has_all_that_was_typed(turns: [Turn]) -> Bool {
  every Passenger.next_line returned typed {
    if typed is some(line) {
      (every hint in mentions.in_line(line).hints {
        any turn in turns { turn.reply.hints.has(hint) }
      })
        and (every denied in mentions.in_line(line).denials {
          any turn in turns { turn.reply.denials.has(denied) }
        })
        and (every phrase: Text {
          if mentions.in_line(line).denied_phrases.has(phrase) {
            any turn in turns { turn.reply.denied_phrases.has(phrase) }
          }
        })
    }
  }
}

spec fn is_scenery(text: Str) -> Bool {
  text == page.heading("The taxi rank")
    or text == page.paragraph(scene)
    or text == page.speech(welcome)
    or text == page.speech(boast)
    or text == page.paragraph(instructions)
    or text == "\nHe pulls over."
    or text == "\n{page.paragraph(arrival)}"
}

// All that he may say at a light: the line for its guess, a reaction, or that he didn't hear.
spec fn is_said_at(light: Size, guess: Guess, text: Str) -> Bool {
  text == light_heading(light)
    or text == page.speech(script.for_detail(guess.detail).line)
    or text == page.speech(asking_again)
    or any patter.reaction(about, _, _, _) returned said {
      about == guess and text == page.speech(said)
    }
}
