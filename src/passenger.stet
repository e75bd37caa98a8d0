// The player's side of the terminal.
import io
import system

const ways_out: List<Text> = ["q", "quit", "exit", "stop", "let me out", "pull over"]

pub unique type Passenger { input: io.Reader, pub readonly has_left: Bool = false }

pub fn Passenger.new() -> Passenger { Passenger { input: io.stdin() } }

// Returns none once the player has asked to get out, or the input has ended or can't be read.
pub fn Passenger.next_line(edit self) -> Text? {
  claim (result is none) == @has_left

  // It reads one line, however long, and hands on all of it but the space at its ends.
  claim io.Reader.read_line.calls.size == if old @has_left { 0 } else { 1 }
  claim before io.Reader.read_line(_, most_bytes) { most_bytes == system.no_limit }
  claim never uses Stdin except [io.Reader.read_line]
  claim if result is some(line) {
    last io.Reader.read_line returned some(bytes) and line == bytes.utf8_lossy().trim()
  }

  // The only line that it keeps from him is a way out.
  claim if result is none and last io.Reader.read_line returned some(bytes) {
    is_way_out(bytes.utf8_lossy().trim())
  }

  if @has_left { return none }
  typed = @input.read_line() catch e {
    Log.line("cabbie: {e}")
    none
  }

  if typed is some(bytes) {
    line: Text = bytes.utf8_lossy().trim()
    if not is_way_out(line) { return line }
  }

  @has_left = true
  none
}

fn is_way_out(line: Str) -> Bool { ways_out.has(line.lower_ascii().trim_chars(ascii_set(".!"))) }
