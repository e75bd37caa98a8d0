// Which answer he takes from my reply, and how he reacts to it.
import server/scenarios
import /src/main { with_cab }
import ./riding { Ride }

test "he passes off a miss" with scenarios {
  with_cab(() => {
    expect Ride.from_input("\nno\n").output
      .contains("No? Good. Nine in ten would have nodded along.")
  })
}

test "he asks again at the same light if the answer isn't clear" with scenarios {
  with_cab(() => {
    output = Ride.from_input("home\nbanana\n\nquit\nyes\n").output
    expect output.count("Yes, maybe or no?") == 2
    expect not output.contains("Light 2")
    expect output.contains("He pulls over. -- The curb")
  })
}

// Returns what the account lists for this one reply to the first light.
fn verdict_on(reply: Str) -> Text {
  output = Ride.from_input("Home\n{reply}\nquit\n").output
  (_, some(entry)) = output.cut_text("Light 1: ") else panic("no entry")
  verdict = entry.cut_text(" Me: ").0
  expect output.contains("Yes, maybe or no?") == (verdict == "NO ANSWER")
  expect output.contains(": 0 hits,") == (verdict != "HIT")
  expect output.contains(", 0 misses,") == (verdict != "MISS")
  verdict
}

test "a flat no isn't listed as a hit" with scenarios {
  with_cab(() => {
    reply = each(
      "absolutely nothing like me",
      "exactly the opposite",
      "definitely isn't true",
      "Yeah I don't think that's me",
    )
    expect verdict_on(reply) == "NO ANSWER"
  })
}

test "a yes or a doubt that starts like a no isn't listed as a miss" with scenarios {
  with_cab(() => {
    expect verdict_on(each("no denying it", "no question", "no clue", "not really sure"))
      == "NO ANSWER"
  })
}

test "he takes an everyday answer without asking again" with scenarios {
  with_cab(() => {
    for reply in [
      "yes I do",
      "absolutely",
      "no doubt",
      "yeah my daughter says that",
      "yes, I have no kids",
    ] {
      expect verdict_on(reply) == "HIT"
    }

    for reply in ["no I don't", "no I have a dog", "no way", "absolutely not", "not really"] {
      expect verdict_on(reply) == "MISS"
    }

    expect verdict_on("no idea") == "MAYBE"
  })
}

// What he says to this reply, when he has just guessed that I have a son.
fn reaction_to(reply: Str) -> Text {
  (_, some(rest)) =
    Ride.from_input("my son\nn\nn\n{reply}\n").output.cut_text("Your son. ") else panic("no son")
  rest.cut_text("-- Light").0
}

test "he doesn't insist on a guess that my reply has just denied" with scenarios {
  with_cab(() => {
    for answer in ["Not exactly", "yes"] {
      (plain, denying) = (reaction_to(answer), reaction_to("{answer}, I don't have kids"))
      expect plain != denying
    }
  })
}
