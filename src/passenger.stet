// The player's side of the terminal.
import io

const ways_out: List<Text> = ["q", "quit", "exit", "stop", "let me out", "pull over"]

pub unique type Passenger { input: io.Reader, pub readonly has_left: Bool = false }

pub fn Passenger.new() -> Passenger { Passenger { input: io.stdin() } }

// Returns none once the player has asked to get out, or the input has ended or can't be read.
pub fn Passenger.next_line(edit self) -> Text? {
  claim (result is none) == @has_left

  if @has_left { return none }
  typed = @input.read_line() catch e {
    Log.line("cabbie: {e}")
    none
  }

  if typed is some(bytes) {
    line: Text = bytes.utf8_lossy().trim()
    if not ways_out.has(line.lower_ascii().trim_chars(ascii_set(".!"))) { return line }
  }

  @has_left = true
  none
}
