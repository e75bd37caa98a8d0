// The end of every ride: the fortune, and then the account.
import io
import ./account
import ./conversation { Conversation }
import ./fortune { Fortune }
import ./page
import ./passenger { Passenger }

const prompt = "\n(Press Enter to ask him how he knew.)"

pub fn finish(talk: Conversation, edit passenger: Passenger) {
  claim before tell_fortune(told) { told == fortune.choose(talk) }
  claim before give_account(given, told) { given == talk and tell_fortune(told) returned _ }
  claim if succeeds {
    tell_fortune.calls.size == 1 and give_account.calls.size == 1
  }

  claim never uses Console except [tell_fortune, pause, give_account]
  claim never uses Stdout except [Console.print]

  told = fortune.choose(talk)
  tell_fortune(told)
  if not passenger.has_left { pause(edit passenger) }
  give_account(talk, told)
}

fn tell_fortune(told: Fortune) {
  claim Console.print.calls.map(call => call.args.t.bytes)
    == [page.heading("The curb").bytes] + told.speeches().map(speech => page.speech(speech).bytes)

  Console.print(page.heading("The curb"))
  for speech in told.speeches() { Console.print(page.speech(speech)) }
}

// The account is long, and would push the fortune off the screen.
fn pause(edit passenger: Passenger) {
  claim before Console.print(text) { text == prompt }

  Console.print(prompt)
  _ = passenger.next_line()
}

fn give_account(talk: Conversation, told: Fortune) {
  claim io.printed() == account.write(talk, told).flat_map(paragraph => paragraph.bytes + ['\n'])

  for paragraph in account.write(talk, told) { Console.print(paragraph) }
}
