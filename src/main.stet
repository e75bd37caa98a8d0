// A taxi driver seems to read your life, and then shows how your own reactions told him everything.
import cli
import ./account
import ./cab
import ./character
import ./fortune
import ./page
import ./passenger { Passenger }

// Takes you on a taxi ride with a driver who seems to read your life. Type a line to answer him.
data Options {}

Options is cli.Cli

fn main() -> u8 {
  _ = cli.read<Options>("cabbie") catch e { return cli.report(e) }
  var passenger = Passenger.new()
  Console.print("THE CABBIE READS YOUR FORTUNE")
  card = character.choose(edit passenger)
  talk = cab.ride(edit passenger)

  told = fortune.choose(talk)
  Console.print(page.heading("The curb"))
  for speech in told.speeches() { Console.print(page.speech(speech)) }

  // The account is long, and would push the fortune off the screen.
  if not passenger.has_left {
    Console.print("\n(Press Enter to ask him how he knew.)")
    _ = passenger.next_line()
  }

  for paragraph in account.write(talk, told) { Console.print(paragraph) }
  if card is some(life) {
    for line in character.compare(life, talk) { Console.print(line) }
  }

  0
}
