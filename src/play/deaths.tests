// He never speaks of the dead as living.
import server/scenarios
import /src/main { with_cab }
import ./phrases
import ./riding { Ride, engine }

test "a child who has died is no hint of one, and doesn't make me child-free" with scenarios {
  with_cab(() => {
    greeting = each("My child died", "My kids died", "We lost our child")
    ride = Ride(greeting)
    ride.expect_unsaid(phrases.children_in_general + phrases.child_free)
    if greeting.ends_with("died") { expect ride.credits("You've lost somebody", greeting) }
  })
}

test "he hears a death in other words" with scenarios {
  with_cab(() => {
    Ride("We lost the baby").expect_unsaid(["little one"])
    Ride("I buried my husband last week").expect_unsaid(["Your husband"])
    Ride("My dog was put to sleep").expect_unsaid(["dog"])
    expect Ride("I put the baby to sleep and came out").lights[3].contains("a little one at home")
  })
}

test "after my wife or my husband has died, I have no long partner and I'm not single"
    with scenarios {
  with_cab(() => {
    (greeting, reply) = each(
      ("My wife died. It's our anniversary", "maybe"),
      ("My wife died. It's our anniversary", "quit"),
      ("My husband died", "Yes, married forty years"),
      ("I buried my husband last week", "maybe"),
      ("We were happily married until he died", "maybe"),
    )
    Ride(greeting, [(1, reply)]).expect_unsaid(phrases.long_partner + phrases.on_my_own)
  })
}

test "after my wife has died, he may still fish for a sweetheart" with scenarios {
  with_cab(() => {
    ride = Ride("My wife died")
    expect ride.lights_with("There's a sweetheart") == [5]
    ride.expect_unsaid(phrases.long_partner)
  })
}

test "the anniversary of a death is no hint of a long, happy couple" with scenarios {
  with_cab(() => {
    ride = Ride("It's the anniversary of my dad's death", [(1, "quit")])
    ride.expect_unsaid(["person of yours"])
    expect not ride.receipt.contains("long, happy couple")
    expect Ride("It's our anniversary", [(1, "quit")]).curb.contains("person of yours")
  })
}

test "a son or a baby who has died doesn't come back as a youngster or a teenager" with scenarios {
  with_cab(() => {
    Ride("My teenage son", [(1, "maybe, my son died")])
      .expect_unsaid(phrases.children_in_general + phrases.child_free)
    Ride("We lost the baby").expect_unsaid(phrases.children_in_general + phrases.child_free)
    expect Ride("My daughter Rosie", [(1, "maybe, my son died")]).lights_with("Rosie") == [3]
  })
}

test "after my son has died, he keeps off even a baby that I go on to mention" with scenarios {
  with_cab(() => {
    reply = (1, "maybe, we just had a baby")
    Ride("My son died", [reply]).expect_unsaid(["little one"])
    expect Ride("Home", [reply]).lights_with("There's a little one at home.") == [4]
  })
}

const bill_and_rosie = "My husband Bill loved this road, and so does my daughter Rosie"

fn expect_bill_to_be_dropped(reply: Str) {
  ride = Ride(bill_and_rosie, [(3, reply), (5, "yes")])
  expect ride.lights_with("Bill. Your husband.") == [3]
  ride.expect_unsaid([engine])
  expect ride.receipt.contains("Light 3: HIT") and ride.lights[3].contains("I'll say no more")
  ride.expect_unsaid(phrases.long_partner + ["Bill"], from: 4)
  expect ride.lights_with("Rosie") == [5] and ride.curb.contains("Rosie")
}

test "a death that names nobody is that of the person in his remark" with scenarios {
  with_cab(() => expect_bill_to_be_dropped("Yes. He died last year"))
}

test "if a death and his remark name nobody, it's that of whoever I last named" with scenarios {
  with_cab(() => {
    greeting = "My husband Bill loved this road"
    ride = Ride(greeting, [(1, "Yes. He died last year")])
    expect ride.receipt.contains("Light 1: HIT")
    ride.expect_unsaid(phrases.long_partner + ["Bill"])
    for reply in ["Yes. My dad died last year", "Yes. My phone died"] {
      expect Ride(greeting, [(1, reply)]).lights_with("Bill") == [3]
    }
  })
}

test "a yes stands if I go on to say that he died" with scenarios {
  with_cab(
    () => expect_bill_to_be_dropped(each("Yes, my husband died last year", "Yes, Bill died"))
  )
}

test "he doesn't stand by the dog if I give its name and then say that it died" with scenarios {
  with_cab(() => {
    ride = Ride("my dog", [(3, "my dog Rex\nRex died\npardon\nyes")])
    expect ride.lights[3].count("a dog") == 1 and ride.lights[3].contains("I'll say no more")
  })
}

// `remark` is from the revelation of each, and from any prophecy that names them.
table Loved | words: Str          | remark: Str     | also: [Text] {
  bill      | "my husband Bill"   | "Bill"          | phrases.long_partner
  wife      | "my wife"           | "Your wife"     | phrases.long_partner
  partner   | "my partner"        | "sweetheart"    | phrases.long_partner
  new_love  | "my new girlfriend" | "somebody new." | phrases.long_partner
  rosie     | "my daughter Rosie" | "Rosie"         | phrases.children_in_general
  son       | "my son"            | "Your son"      | phrases.children_in_general
  kids      | "my kids"           | "child of your" | phrases.children_in_general
  baby      | "the baby"          | "little one"    | phrases.children_in_general
  grandson  | "my grandson"       | "grandchild"    | []
  mum       | "Mum"               | "Your mother"   | []
  sam       | "my brother Sam"    | "Sam"           | []
  boss      | "my boss"           | "your boss"     | []
  rex       | "my dog Rex"        | "Rex"           | []
  cat       | "the cat"           | "a cat"         | []
}

fn Loved.phrases(self) -> List<Text> { @also + [Text(@remark)] }

test "whoever his remark is about, he drops them when I say that they've died" with scenarios {
  with_cab(() => {
    loved = each(Loved.all)
    ride = Ride(loved.words, [(2, "maybe, my sister"), (3, "they died\npardon\nyes")])
    expect ride.lights[3].count(loved.remark) == 1 and ride.lights[3].contains("I'll say no more")
    ride.expect_unsaid(loved.phrases(), from: 4)
    expect ride.lights_with("A sister") == [5]
  })
}

type Telling = nothing | naming(Loved) | death_of(Loved) | nameless_death

test "he never speaks of anybody again, at whichever light I say that they died" (
  tellings: [Telling; 17],
) with scenarios {
  with_cab(() => {
    lines = tellings.map(telling => match telling {
      :nothing => Text("maybe")
      :naming(loved) => "maybe, ask {loved.words}"
      :death_of(loved) => "maybe, {loved.words} died"
      :nameless_death => Text("maybe. They died last year")
    })

    ride = Ride(lines[0], List.filled_by(16, at => (at + 1, lines[at + 1][..])))
    var last_named: Loved? = none
    for light, telling in tellings[..ride.lights.size] {
      if telling is :naming(loved) | :death_of(loved) { last_named = loved }
      if telling is :nameless_death and light > 0 and has_somebody(ride.first_remark_at(light)) {
        last_named = Loved.all.first_where(loved => ride.lights[light].contains(loved.remark))
      }

      if telling is :death_of(_) | :nameless_death and last_named is some(loved) {
        ride.expect_unsaid(loved.phrases(), from: light + 1)
      }
    }
  })
}

fn has_somebody(remark: Str) -> Bool {
  others = phrases.long_partner + phrases.children_in_general + ["in love with you"]
  Loved.all.any(loved => remark.contains(loved.remark)) or others.any(word => remark.contains(word))
}

test "one daughter's death leaves him the other's name" with scenarios {
  with_cab(() => {
    ride = Ride("My daughter Rosie and my daughter Kate", [(3, "Yes. She died"), (5, "yes")])
    ride.expect_unsaid(Loved.rosie.phrases(), from: 4)
    expect ride.lights_with("Kate") == [5] and ride.curb.contains("Kate")
  })
}
