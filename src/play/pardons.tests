// A pardon gets the remark again, and changes nothing else.
import server/scenarios { becomes_true, start_command }
import /src/main { with_cab }
import ./riding { Ride, engine }

test "he says the remark again, and the account has it once" with scenarios {
  with_cab(() => {
    ride = Ride("Home", [(3, "pardon\nyes")])
    expect ride.lights[3].split_text("Cabbie: ").list() is [_, remark, repeated, reaction]
      and remark.contains("back home")
      and repeated == remark
      and reaction.starts_with("I thought so.")
    expect ride.lights.size == 17
    ride.expect_unsaid([engine])
    expect ride.receipt.count("Light 3:") == 1 and ride.receipt.contains("Light 3: HIT")
    expect ride.receipt.contains("You: pardon / yes How:")
    expect ride.receipt.contains("16 guesses: 1 hit, 0 misses, 15 maybes.")
  })
}

test "I can say pardon as often as I like, and the rest of the ride is the same" with scenarios {
  with_cab(() => {
    ride = Ride("Home", [(1, "Pardon?\nWHAT?!\nsorry...\ncome again\nSay that again.\nno")])
    plain = Ride("Home", [(1, "no")])
    expect ride.lights[1].count(plain.first_remark_at(1)) == 6
    ride.expect_unsaid([engine])
    expect ride.lights[2..] == plain.lights[2..] and ride.curb == plain.curb
    expect ride.receipt.contains("16 guesses: 0 hits, 1 miss, 15 maybes.")
  })
}

test "he says my daughter's name again" with scenarios {
  with_cab(() => {
    ride = Ride("My daughter Rosie kept me up", [(3, "what?\nyes")])
    expect ride.lights[3].count("I'm getting an R... Rosie. Your daughter.") == 2
    expect ride.receipt.contains("Light 3: HIT") and ride.curb.contains("Rosie")
  })
}

test "a longer line isn't a pardon" with scenarios {
  with_cab(() => {
    ride = Ride("Home", [(1, "sorry, no"), (2, "what a night\neh?")])
    expect ride.receipt.contains("Light 1: MISS") and ride.receipt.contains("Light 2: MAYBE")
    expect ride.lights_with(engine) == [2]
    for light in 1..=16 {
      expect ride.lights[light].count(ride.first_remark_at(light)) == 1
    }
  })
}

test "a pardon isn't an answer" with scenarios {
  with_cab(() => {
    ride = Ride("Home", [(2, "pardon\nquit")])
    expect ride.lights[2].ends_with(
      "Cabbie: {ride.first_remark_at(2)} ".repeat(2) + "He pulls over. "
    )
    expect ride.receipt.contains("2 guesses: 0 hits, 0 misses, 1 maybe, 1 unanswered.")
  })
}

test "away from the lights, a pardon repeats nothing" with scenarios {
  with_cab(() => {
    ride = Ride("pardon")
    expect ride.lights[0].count("Where to") == 1
    expect ride.lights[0].ends_with(
      "Type pardon to hear a remark again, or quit to get out early.) "
    )
    expect ride.receipt.contains("16 guesses: 0 hits, 0 misses, 16 maybes.")

    expect Ride.from_input("1\n", role: "pardon").output == Ride.from_input("1\n", role: "7").output
    to_the_curb = "Home\n" + "maybe\n".repeat(16)
    expect Ride.from_input("{to_the_curb}pardon\n").output
      == Ride.from_input("{to_the_curb}\n").output
  })
}

test "the remark is laid out as before, and shown before he waits again" with scenarios {
  with_cab(() => {
    process = start_command("")
    process.type_text("1\nmy dog\nm\nm\n")
    expect becomes_true(1s, () => process.stdout().ends_with("a dog.\n"))
    before = process.stdout()
    remark = before.split_text("-\n").last() else panic("no heading")
    expect remark.lines().size == 2

    process.type_text("pardon\n")
    expect becomes_true(1s, () => process.stdout() == before + remark)
    process.type_text("quit\n")
    expect process.wait_for_exit(1s) == 0
  })
}

test "he doesn't repeat a remark that I've ruled out since he made it" with scenarios {
  with_cab(() => {
    (greeting, light, remark, denial) = each(
      ("my dog", 3, "You have a dog.", "I have no dog"),
      ("my dog", 3, "You have a dog.", "yes, no dog tonight"),
      ("my wife", 3, "Your wife", "I'm single"),
      ("I'm single", 3, "You're on your own", "my wife would laugh"),
      ("I have no kids", 9, "You're child-free", "ask my son"),
      ("my daughter Rosie", 3, "Rosie", "it isn't rosie"),
      ("my daughter Rosie", 3, "Rosie", "I have no kids"),
      ("I'm a nurse", 3, "You're a nurse", "I'm retired"),
    )
    ride = Ride(greeting, [(light, "pardon\n{denial}\npardon\nbanana\nwhat?\nmaybe")])
    expect ride.lights[light].cut_text(engine) is (before, some(after))
      and before.count(remark) == 2
      and not after.contains(remark)
      and after.count(engine) == 3
  })
}

test "he still repeats a remark after I've denied something else" with scenarios {
  with_cab(() => {
    ride = Ride("my dog", [(3, "I have no cat\npardon\nyes")])
    expect ride.lights[3].count("You have a dog.") == 2 and ride.lights[3].count(engine) == 1
  })
}

table Pardons | lines: Str | count: Int {
  silent      | ""         | 0
  once        | "Sorry?\n" | 1
  several     | "pardon\nwhat\nCOME AGAIN!\nsay that again...\n" | 4
}

// None of these is an answer, so I can ask again on either side of it.
table Aside | line: Str {
  nothing   | "banana"
  dog       | "my dog Rex"
  no_dog    | "I have no dog"
  single    | "I'm single"
  no_kids   | "no kids tonight"
}

type Letter = y | m | n

data Exchange { before: Pardons, aside: Aside, after: Pardons, answer: Letter }

fn ride_of(exchanges: [Exchange]) -> Ride {
  typed = exchanges.map(e => "{e.before.lines}{e.aside.line}\n{e.after.lines}{e.answer.name}")
  Ride("Home", List.filled_by(typed.size, at => (at + 1, typed[at][..])))
}

// The account quotes my words, pardons and all.
fn Ride.receipt_without_pardons(self) -> Text {
  var receipt = @receipt
  for pardons in Pardons.all {
    for line in pardons.lines.lines() { receipt = receipt.replace("{line} / ", "") }
  }

  receipt
}

test "pardons change no light, no guess, no fortune and no score" (exchanges: [Exchange; 16])
    with scenarios {
  with_cab(() => {
    ride = ride_of(exchanges)
    plain = ride_of(exchanges.map(e => Exchange { ..e, before: :silent, after: :silent }))
    expect ride.lights.size == plain.lights.size and ride.curb == plain.curb
    expect ride.receipt_without_pardons() == plain.receipt
    for light in 1..plain.lights.size {
      remark = "Cabbie: {plain.first_remark_at(light)} "
      asked_first = remark.repeat(1 + exchanges[light - 1].before.count)
      expect ride.lights[light].contains("- {asked_first}Cabbie: {engine}")
    }
  })
}
