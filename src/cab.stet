// The ride itself: the driver speaks, the passenger replies, and it all goes on the record.
import ./conversation { Conversation, Guess, Reply, was_denied }
import ./driver
import ./listening
import ./page
import ./passenger { Passenger }
import ./patter
import ./script

const scene = "Rain, and one cab with its light on. The driver finds you in the mirror."

const boast = """
  Right you are. That's {driver.lights} sets of lights. I read people, you know. It's a sort of
  gift. I'll have your whole life before the last one turns green.
  """

const instructions = """
  (Answer yes, maybe or no, or y, m or n, and say as much more as you like. Type quit to get out
  early.)
  """

const arrival = "The last light turns green. He rolls to the curb, and switches off the wipers."

pub fn ride(edit passenger: Passenger) -> Conversation {
  Console.print(page.heading("The taxi rank"))
  Console.print(page.paragraph(scene))
  Console.print(page.speech("Evening. Where to, and what's got you out on a night like this?"))
  var talk = Conversation.new(listening.greeting(passenger.next_line() else ""))
  if passenger.has_left { return talk }

  Console.print(page.speech(boast))
  Console.print(page.paragraph(instructions))
  while not passenger.has_left and driver.next_guess(talk) is some(guess) {
    stop_at_light(edit talk, guess, edit passenger)
  }

  Console.print(if passenger.has_left { "\nHe pulls over." } else { "\n{page.paragraph(arrival)}" })
  talk
}

fn stop_at_light(edit talk: Conversation, guess: Guess, edit passenger: Passenger) {
  proved require not was_denied(talk.turns, guess.detail)

  light = talk.turns.size
  Console.print(page.heading("Light {light} of {driver.lights}: {patter.street(light)}"))
  Console.print(page.speech(script.for_detail(guess.detail).line))
  reply = await_reply(guess, edit passenger)
  if reply.answer is some(answer) {
    earlier = talk.turns.count(turn => turn.reply.answer == answer)
    Console.print(page.speech(patter.reaction(guess, answer, earlier)))
  }

  talk.record(guess, reply)
}

// Asks until there's a clear answer, or the passenger leaves.
fn await_reply(guess: Guess, edit passenger: Passenger) -> Reply {
  var reply = Reply {}
  while passenger.next_line() is some(line) {
    listening.add_line(edit reply, line, guess.detail)
    if reply.answer is not none { break }
    Console.print(page.speech("The engine's loud up here. Was I right? Yes, maybe or no?"))
  }

  reply
}
