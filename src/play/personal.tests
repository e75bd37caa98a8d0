// My names, home town and trade come back once each, unless I deny them.
import server/scenarios
import /src/main { with_cab }
import ./riding { Ride }

const plain_daughter = "I keep getting a girl"

test "he gets my daughter's name" with scenarios {
  with_cab(() => {
    greeting = "My daughter Rosie kept me up"
    ride = Ride(greeting, [(3, "yes")])
    expect ride.lights_with("Rosie") == [3]
    ride.expect_unsaid([plain_daughter])
    expect ride.receipt.contains(
      "Light 3: HIT Me: I'm getting an R... Rosie. Your daughter. You: yes How: You told me yourself, as you got in: \"{greeting}\""
    )
    expect ride.before_the_pocket().contains("Rosie")
    expect ride.receipt.contains(
      "The personal touch? You told me yourself, as you got in: \"{greeting}\""
    )
    expect ride.receipt.contains("16 guesses: 1 hit, 0 misses, 15 maybes.")
  })
}

test "personal details go ahead of other hints, in the order that I said them" with scenarios {
  with_cab(() => {
    ride = Ride("Home, to feed the cat. I'm a nurse. I grew up in New York", [(5, "yes")])
    expect ride.lights_with("You're a nurse") == [3] and ride.lights_with("New York") == [5]
    expect ride.lights_with("You have a cat") == [7]
    ride.expect_unsaid(["earning a living"])
    entries = ride.entries()
    expect entries[4].contains("How: Fishing.") and entries[6].contains("How: Fishing.")
    expect ride.before_the_pocket().contains("New York") and not ride.curb.contains("nurse")
  })
}

test "a no denies that name alone, and he doesn't fall back on the plain revelation"
    with scenarios {
  with_cab(() => {
    ride = Ride("My daughter Rosie and my daughter Kate are waiting", [(3, "no"), (5, "yes")])
    expect ride.lights_with("Rosie") == [3] and not ride.curb.contains("Rosie")
    expect ride.receipt.contains("Light 3: MISS")
    ride.expect_unsaid([plain_daughter])
    expect ride.lights_with("Kate. Your daughter.") == [5]
    expect ride.before_the_pocket().contains("Kate")
    Ride("I'm a nurse", [(3, "no")]).expect_unsaid(["earning a living"])
  })
}

test "whatever rules out the person or the job rules out the name or the trade" with scenarios {
  with_cab(() => {
    Ride("My daughter Rosie kept me up", [(1, "maybe, I have no kids")]).expect_unsaid(["Rosie"])
    Ride("I'm a nurse", [(1, "maybe, I'm retired")]).expect_unsaid(["nurse"])
  })
}

test "I can deny a personal detail in words, earlier or later" with scenarios {
  with_cab(() => {
    for (given, denial, word) in [
      ("my daughter Rosie", "it isn't ROSIE", "Rosie"),
      ("I'm from Leeds", "I'm not from leeds", "Leeds"),
      ("I'm a nurse", "I'm not a Nurse", "nurse"),
    ] {
      expect Ride("home", [(1, "maybe, {given}")]).lights_with(word) == [4]
      Ride(denial, [(1, "maybe, {given}")]).expect_unsaid([word])
      Ride(given, [(1, "maybe, {denial}")]).expect_unsaid([word])
    }
  })
}

test "a name may be his one more thing" with scenarios {
  with_cab(() => {
    ride = Ride("my dog is called biscuit", [(1, "quit")])
    expect ride.curb.contains("one more thing. I'm getting a B... Biscuit. Your dog.")
    expect ride.curb.contains("not on the meter. Cabbie: Before the month is out")
    expect ride.receipt.contains(
      "That one more thing? You told me yourself, as you got in: \"my dog is called biscuit\""
    )
  })
}

test "a name comes back once, however often and however I type it" with scenarios {
  with_cab(() => {
    ride = Ride("my dog is called biscuit", [
      (1, "maybe, my dog Biscuit"),
      (15, "maybe, my dog's name is BISCUIT"),
    ])
    expect ride.lights_with("dog") == [3] and not ride.curb.contains("dog")
  })
}

test "a name replaces the plain revelation unless he has made it, and comes back either way"
    with scenarios {
  with_cab(() => {
    early = Ride("my daughter", [(2, "maybe, my daughter Rosie")])
    early.expect_unsaid([plain_daughter])
    expect early.lights_with("Rosie") == [5]

    late = Ride("my daughter", [(3, "yes, my daughter Rosie")])
    expect late.lights_with(plain_daughter) == [3] and late.lights_with("Rosie") == [6]
  })
}

test "he keeps my wife's accent, and leaves her out of the fortune without a yes" with scenarios {
  with_cab(() => {
    ride = Ride("My wife Zoë is waiting")
    expect ride.lights_with("a Z... Zoë. Your wife.") == [3] and not ride.curb.contains("Zoë")
  })
}

test "a near miss gets the ride of its plain hint" with scenarios {
  with_cab(() => {
    (greeting, plain) = each(
      ("my daughter kept me up", "my daughter"),
      ("I see my son Tuesday", "my son"),
      ("MY WIFE IS WAITING", "my wife"),
      ("my sister is a nurse", "my sister"),
      ("I was a nurse", "home"),
      ("My sister's dog Rex bit me", "my sister"),
    )

    // The two openers go by the greeting's letters.
    (ride, expected) = (Ride(greeting), Ride(plain))
    expect ride.lights[3..] == expected.lights[3..] and ride.curb == expected.curb
  })
}

test "a town that I deny after a yes stays a hit, and is left out of the fortune" with scenarios {
  with_cab(() => {
    ride = Ride("I'm from Leeds", [(3, "yes"), (10, "maybe, I'm not from leeds")])
    expect ride.lights_with("Leeds") == [3] and not ride.curb.contains("Leeds")
    expect ride.receipt.contains("Light 3: HIT") and not ride.receipt.contains("personal touch")
  })
}

test "the prophecy is on the first personal detail that got a yes and still stands" with scenarios {
  with_cab(() => {
    replies: List<(Int, Str)> = [(1, "maybe, I'm a nurse"), (3, "yes"), (5, "yes")]
    both = Ride("my dog is called biscuit", replies)
    expect both.before_the_pocket().contains("Biscuit") and not both.curb.contains("nurse")

    one = Ride("my dog is called biscuit", replies + [(16, "maybe, I have no pets")])
    expect one.before_the_pocket().contains("you're a nurse") and not one.curb.contains("Biscuit")
    expect one.receipt.contains("touch? You told me yourself, at light 1: \"maybe, I'm a nurse\"")
  })
}

test "a name that I made up doesn't come back" with scenarios {
  with_cab(() => {
    Ride("My daughter Rosie", [(1, "maybe, I made Rosie up")]).expect_unsaid(["Rosie"])
  })
}

const two_called_max = "My son Max and my dog Max are waiting"

test "a no to my son Max leaves him my dog Max" with scenarios {
  with_cab(() => {
    ride = Ride(two_called_max, [(3, "no"), (5, "yes")])
    expect ride.lights_with("Max. Your son.") == [3] and ride.lights_with("Max. Your dog.") == [5]
    expect ride.before_the_pocket().contains("Max")
  })
}

test "a denial of a name, or a death beside it, takes in everybody who has it" with scenarios {
  with_cab(() => {
    Ride(two_called_max, [(1, each("maybe, not Max", "maybe, Max died"))]).expect_unsaid(["Max"])
  })
}

// Each line gives or denies one personal detail, or neither.
table Remark  | line: Str                              | gives: Str | denies: Str {
  yes         | "yes"                                  | ""         | ""
  no          | "no"                                   | ""         | ""
  rosie       | "yes, ask my daughter Rosie"           | "Rosie"    | ""
  rosie_again | "maybe, my daughter is called rosie"   | "Rosie"    | ""
  leeds       | "yes, I grew up in Leeds"              | "Leeds"    | ""
  nurse       | "yes, I'm a nurse"                     | "nurse"    | ""
  sister      | "yes, my sister is a nurse from Leeds" | ""         | ""
  no_kids     | "maybe, I have no kids"                | ""         | "Rosie"
  not_leeds   | "maybe, not from LEEDS"                | ""         | "Leeds"
  not_nurse   | "maybe, I'm not a nurse"               | ""         | "nurse"
}

test "he gives only the personal details that I've typed and not denied, and lists each" (
  remarks: [Remark; 17],
) with scenarios {
  with_cab(() => {
    ride = Ride(remarks[0].line, List.filled_by(16, at => (at + 1, remarks[at + 1].line)))
    entries = ride.entries()
    for word in ["Rosie", "Leeds", "nurse"] {
      var is_typed = false, is_denied = false
      for light, remark in remarks {
        if ride.lights[light].contains(word) {
          expect is_typed and not is_denied and entries[light].cut_text(" You: ").0.contains(word)
          if remark is :no { is_denied = true }
        }

        if remark.gives == word { is_typed = true }
        if remark.denies == word { is_denied = true }
      }

      expect ride.lights_with(word).size <= 1
      expect (is_typed and not is_denied) or not ride.curb.contains(word)
    }

    hits = remarks[1..].count(remark => remark.line.starts_with("yes")).with_noun("hit", "hits")
    misses = remarks[1..].count(remark => remark is :no).with_noun("miss", "misses")
    expect ride.receipt.contains("16 guesses: {hits}, {misses},")
  })
}
