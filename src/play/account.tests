// The account lists every guess and answer, and credits only what I said.
import server/scenarios
import /src/main { with_cab }
import ./riding { Ride, Typing }

fn input_for(replies: [List<Text>]) -> Text {
  "home\n" + replies.map(lines => lines.join("\n") + "\n").join("")
}

// Returns the lines to type at each light. As a reply to "you're child-free", "nope, and I have no
// kids" contradicts itself, so he has to ask again and gets a plain no.
fn replies_for(typing: Typing) -> List<List<Text>> {
  var replies: List<List<Text>> = typing.map(typed => [Text(typed.line)])
  ride = Ride.from_input(input_for(replies))
  at = ride.lights[1..].find_where(light => light.contains("You're child-free."))
    else return replies
  if typing.get(at) is :no_and_more { replies[at].push("no") }
  replies
}

// This reads only what's printed, as a suspicious player would.
fn check_account(typing: Typing) {
  replies = replies_for(typing)
  ride = Ride.from_input(input_for(replies))
  entries = ride.entries()[1..]
  expect entries.size == ride.output.count("-- Light ")
  for at, typed in typing {
    (head, some(rest)) = entries[at].cut_text(" Me: ") else panic("no guess")
    (guess, some(reply)) = rest.cut_text(" You: ") else panic("no reply")
    expect head == "{at + 1}: {typed.verdict}"
      and reply.starts_with("{replies[at].join(" / ")} How: ")
    expect reply.contains("I covered by") == (typed.verdict == "MISS")
    expect ride.lights[at + 1].contains("- Cabbie: {guess} Cabbie: ")
  }

  hits = typing.count(typed => typed.verdict == "HIT").with_noun("hit", "hits")
  misses = typing.count(typed => typed.verdict == "MISS").with_noun("miss", "misses")
  maybes = typing.count(typed => typed.verdict == "MAYBE").with_noun("maybe", "maybes")
  guesses = entries.size.with_noun("guess", "guesses")
  ending = if typing.size < 16 { ", 1 unanswered." } else { "." }
  expect ride.receipt.contains(" {guesses}: {hits}, {misses}, {maybes}{ending}")
}

test "the account has every guess, my answer to it, and the right totals" (typing: Typing)
    with scenarios {
  with_cab(() => check_account(typing))
}

test "a guess that he had to ask about twice is counted once" with scenarios {
  with_cab(() => {
    typing: Typing = [:yes, :yes, :yes, :yes, :no_and_more, :maybe, :yes, :yes, :no_and_more]
    expect replies_for(typing)[8].size == 2
    check_account(typing)
  })
}

// Each line lets one thing slip, or seems to. `remark` ends the only echo that it may give.
table Slip   | line: Str                    | remark: Str? {
  nothing    | "maybe"                      | none
  dog        | "yes, my dog agrees"         | "You have a dog."
  mum        | "no, I'm a proud mum"        | "a child of your own."
  mother     | "maybe, ask Mum"             | "Your mother's been on your mind."
  manager    | "yes, I'm a manager"         | none
  uncles_cat | "no, my uncle has a cat"     | none
  retired    | "maybe, I don't I'm retired" | "the alarm would have."
}

test "all that he credits to my words is what I meant by them, where he says that I said it" (
  slips: [Slip; 17],
) with scenarios {
  with_cab(() => {
    ride = Ride(slips[0].line, List.filled_by(16, at => (at + 1, slips[at + 1].line)))
    for light, entry in ride.entries() {
      (head, some(credit)) = entry.cut_text("How: You told me yourself, ") else continue
      (place, some(quote)) = credit.cut(':') else panic("no quote")
      source = if place == "as you got in" {
        0
      } else {
        place.trim_prefix("at light ").to_int() else panic("no light")
      }

      expect source < light and quote.starts_with(" \"{slips[source].line}\"")
      expect slips[source].remark is some(remark) and head.contains("{remark} You: ")
    }
  })
}

test "my words are quoted without their terminal escapes" with scenarios {
  with_cab(() => {
    expect Ride.from_input("home\nyes \u{1b}[2J\n").output.contains("You: yes \u{fffd}[2J")
  })
}
