// A taxi driver seems to read your life, and then shows how your own reactions told him everything.
import cli
import ./cab
import ./character
import ./conversation { Conversation }
import ./curb
import ./lives { Life }
import ./passenger { Passenger }

// Takes you on a taxi ride with a driver who seems to read your life. Type a line to answer him.
data Options {}

Options is cli.Cli

fn main() -> u8 {
  // No failure, wherever it starts, cuts the evening short.
  claim succeeds

  // Every ride ends at the curb, with the record of that ride.
  claim before curb.finish(talk, _) { last cab.ride returned ridden and ridden == talk }
  claim if succeeds {
    after cab.ride(_) returned _ { curb.finish returned _ }
  }

  claim if succeeds { cli.read called }
  claim if succeeds and cli.read returned _ { cab.ride.calls.size == 1 }

  // Nothing else speaks for him.
  claim never uses Stdout except [
    cli.read,
    cli.report,
    show_title,
    character.choose,
    cab.ride,
    curb.finish,
    show_card,
  ]

  _ = cli.read<Options>("cabbie") catch e { return cli.report(e) }
  var passenger = Passenger.new()
  show_title()
  card = character.choose(edit passenger)
  talk = cab.ride(edit passenger)
  curb.finish(talk, edit passenger)
  if card is some(life) { show_card(life, talk) }
  0
}

fn show_title() { Console.print("THE CABBIE READS YOUR FORTUNE") }

fn show_card(card: Life, talk: Conversation) {
  for line in character.compare(card, talk) { Console.print(line) }
}
