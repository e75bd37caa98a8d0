// A taxi driver seems to read your life, and then shows how your own reactions told him everything.
import cli
import ./cab
import ./character
import ./curb
import ./passenger { Passenger }

// Takes you on a taxi ride with a driver who seems to read your life. Type a line to answer him.
data Options {}

Options is cli.Cli

fn main() -> u8 {
  // Every ride ends at the curb, with the record of that ride.
  claim before curb.finish(talk, _) { last cab.ride returned ridden and ridden == talk }
  claim if succeeds {
    after cab.ride(_) returned _ { curb.finish returned _ }
  }

  claim if succeeds and cli.read returned _ { cab.ride.calls.size == 1 }

  _ = cli.read<Options>("cabbie") catch e { return cli.report(e) }
  var passenger = Passenger.new()
  Console.print("THE CABBIE READS YOUR FORTUNE")
  card = character.choose(edit passenger)
  talk = cab.ride(edit passenger)
  curb.finish(talk, edit passenger)
  if card is some(life) {
    for line in character.compare(life, talk) { Console.print(line) }
  }

  0
}
