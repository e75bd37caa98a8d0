// A taxi driver seems to read your life, and then shows how your own reactions told him everything.
import cli
import ./cab
import ./passenger { Passenger }

// Takes you on a taxi ride with a driver who seems to read your life. Type a line to answer him.
data Options {}

Options is cli.Cli

fn main() -> u8 {
  _ = cli.read<Options>("cabbie") catch e { return cli.report(e) }
  var passenger = Passenger.new()
  Console.print("THE CABBIE READS YOUR FORTUNE")
  _ = cab.ride(edit passenger)
  0
}
