// Plays a ride through the real main, inside `with_cab`, and reads what it printed.
import server/scenarios { run_command }

// This is how he asks again.
pub const engine = "The engine's loud up here."

// What I typed after the menu, and what was printed, with the wrapping undone.
pub data Ride {
  input: Text,
  output: Text,        // all of it
  lights: List<Text>,  // `lights[n]` is light n, and `lights[0]` the menu and the rank
  curb: Text,
  receipt: Text,
}

// A whole ride as myself. `otherwise` is what I say at each light that has no reply of its own.
pub fn Ride.new(greeting: Str, replies: [(Int, Str)] = [], otherwise: Str = "maybe") -> Ride {
  lines = List.filled_by(
    16,
    at => Text(replies.first_where(reply => reply.0 == at + 1)?.1 else otherwise),
  )
  Ride.from_input("{greeting}\n{lines.join("\n")}\n")
}

// For a test that needs the input to end early, or another choice at the menu.
pub fn Ride.from_input(input: Str, role: Str = "1") -> Ride {
  result = run_command("", input: "{role}\n{input}")
  expect result.exit_code == 0 and result.stderr == ""
  expect result.stdout.ends_with("\n")
  expect result.stdout.lines().all(line => line.char_count() <= 78)

  output = result.stdout.words().list().join(" ")
  (drive, some(rest)) = output.cut_text("-- The curb") else panic("no curb")
  (curb, some(receipt)) = rest.cut_text("-- The receipt") else panic("no receipt")
  Ride {
    input,
    output,
    lights: drive.split_text("-- Light ").map(light => Text(light)),
    curb,
    receipt,
  }
}

// All that comes before the account, from this light on.
pub fn Ride.said(self, from: Size = 0) -> Text { @lights[from..].join(" ") + @curb }

// He says none of these at a light, from this one on, or in the fortune.
pub fn Ride.expect_unsaid(self, phrases: [Text], from: Size = 0) {
  said = @said(from)
  expect (@input, phrases.filter(phrase => said.contains(phrase))) == (@input, [])
}

pub fn Ride.lights_with(self, words: Str) -> List<Int> {
  List.filled_by(@lights.size, light => Int(light)).filter(light => @lights[light].contains(words))
}

pub fn Ride.first_remark_at(self, light: Int) -> Str {
  (@lights[light].split_text("Cabbie: ").get(1) else panic("no remark")).trim()
}

// The last prophecy before the one that everybody gets.
pub fn Ride.before_the_pocket(self) -> Str {
  speeches = @curb.cut_text("Cabbie: Before the month is out").0
  speeches.split_text("Cabbie: ").last() else panic("no fortune")
}

// `entries()[n]` is the account of light n, and `entries()[0]` his confession.
pub fn Ride.entries(self) -> List<Str> {
  @receipt.cut_text("The fortune (").0.split_text("Light ").list()
}

// Whether the account says that he got this remark from my greeting.
pub fn Ride.credits(self, remark: Str, greeting: Str) -> Bool {
  @entries().any(entry => {
    entry.contains(remark) and entry.contains("You told me yourself, as you got in: \"{greeting}\"")
  })
}

// The replies that generated rides are made of.
pub table Typed  | line: Str                  | verdict: Str {
  yes            | "yes"                      | "HIT"
  yes_and_more   | "Yeah, ask my sister"      | "HIT"
  maybe          | "m"                        | "MAYBE"
  maybe_and_more | "not sure, I'm retired"    | "MAYBE"
  no             | "No"                       | "MISS"
  no_and_more    | "nope, and I have no kids" | "MISS"
}

pub type Typing = List<Typed> where it.size <= 16
