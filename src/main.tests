// These tests run the real main on a simulated machine, and are about how a ride starts and ends.
// play/ has a file for each of the other rules, and the helpers are in play/riding.tests.
import server/scenarios { becomes_true, run_command, start_command }
import ./play/phrases
import ./play/riding { Ride, Typing, engine }

pub fn with_cab(scene: fn()) { scenarios.run(main, autostart: false, scene) }

test "a ride passes every light" with scenarios {
  with_cab(() => {
    output = Ride.from_input("home\n" + each("yes\n", "maybe\n", "no\n").repeat(16)).output
    expect output.contains("Light 16 of 16: the last light")
    expect output.contains("The last light turns green.")
  })
}

test "each remark is shown before he waits for its answer" with scenarios {
  with_cab(() => {
    process = start_command("")
    expect becomes_true(1s, () => process.stdout().contains("Who's getting in?"))
    process.type_text("1\n")
    expect becomes_true(1s, () => process.stdout().contains("Where to"))
    process.type_text("home\n")
    expect becomes_true(1s, () => process.stdout().contains("Light 1 of"))
    process.type_text("Quit!\n")
    expect process.wait_for_exit(1s) == 0
  })
}

test "the program takes no arguments" with scenarios {
  with_cab(() => {
    expect run_command("--help").stdout.contains("taxi ride")
    expect run_command("--fast").exit_code == 2
  })
}

test "there's a fortune and then an account, however early I get out" with scenarios {
  with_cab(() => {
    ride =
      Ride.from_input(each("", "quit\n", "home\nyes\nlet me out\n", "home\n" + "no\n".repeat(16)))
    expect ride.curb.contains("think of me.") and ride.receipt.contains("-- The total")
  })
}

test "there's a fortune and then an account, whatever I type" (lines: List<Text>) with scenarios {
  with_cab(() => {
    result = run_command("", input: "1\n" + lines.map(line => "{line}\nno, {line}\n").join(""))
    expect result.exit_code == 0 and result.stderr == ""
    expect result.stdout.cut_text("\n-- The curb").1 is some(rest)
      and rest.contains("\n-- The total")
  })
}

fn from_rank_to_total(output: Str) -> Str {
  (_, some(ride)) = output.cut_text("-- The taxi rank") else panic("no ride")
  ride.cut_text(" -- Your card").0
}

test "the same words get the same ride, whoever I'm playing" (typing: Typing) with scenarios {
  with_cab(() => {
    input = "home\n" + typing.map(typed => "{typed.line}\n").join("")
    myself = Ride.from_input(input).output
    invented = Ride.from_input(input, role: "2").output
    dealt = Ride.from_input(input, role: "3").output
    expect from_rank_to_total(invented) == from_rank_to_total(myself)
    expect from_rank_to_total(dealt) == from_rank_to_total(myself)
    expect dealt.contains("Here's your card") and dealt.contains("-- Your card")
    expect not myself.contains("our card") and not invented.contains("our card")
  })
}

test "the menu asks again, and can be left" with scenarios {
  with_cab(() => {
    expect Ride.from_input("2\n", role: "7").output.contains("Type 1, 2 or 3. Picture them")
    expect Ride.from_input("", role: "quit").output
      .contains("0 guesses: 0 hits, 0 misses, 0 maybes.")
  })
}

const plain_daughter = "I keep getting a girl"

test "he gets my daughter's name" with scenarios {
  with_cab(() => {
    greeting = "My daughter Rosie kept me up"
    ride = Ride(greeting, [(3, "yes")])
    expect ride.lights_with("Rosie") == [3]
    ride.expect_unsaid([plain_daughter])
    expect ride.receipt.contains(
      "Light 3: HIT Me: I'm getting an R... Rosie. Your daughter. You: yes How: You told me yourself, as you got in: \"{greeting}\""
    )
    expect ride.before_the_pocket().contains("Rosie")
    expect ride.receipt.contains(
      "The personal touch? You told me yourself, as you got in: \"{greeting}\""
    )
    expect ride.receipt.contains("16 guesses: 1 hit, 0 misses, 15 maybes.")
  })
}

test "personal details go ahead of other hints, in the order that I said them" with scenarios {
  with_cab(() => {
    ride = Ride("Home, to feed the cat. I'm a nurse. I grew up in New York", [(5, "yes")])
    expect ride.lights_with("You're a nurse") == [3] and ride.lights_with("New York") == [5]
    expect ride.lights_with("You have a cat") == [7]
    ride.expect_unsaid(["earning a living"])
    entries = ride.entries()
    expect entries[4].contains("How: Fishing.") and entries[6].contains("How: Fishing.")
    expect ride.before_the_pocket().contains("New York") and not ride.curb.contains("nurse")
  })
}

test "a no denies that name alone, and he doesn't fall back on the plain revelation"
    with scenarios {
  with_cab(() => {
    ride = Ride("My daughter Rosie and my daughter Kate are waiting", [(3, "no"), (5, "yes")])
    expect ride.lights_with("Rosie") == [3] and not ride.curb.contains("Rosie")
    expect ride.receipt.contains("Light 3: MISS")
    ride.expect_unsaid([plain_daughter])
    expect ride.lights_with("Kate. Your daughter.") == [5]
    expect ride.before_the_pocket().contains("Kate")
    Ride("I'm a nurse", [(3, "no")]).expect_unsaid(["earning a living"])
  })
}

test "whatever rules out the person or the job rules out the name or the trade" with scenarios {
  with_cab(() => {
    Ride("My daughter Rosie kept me up", [(1, "maybe, I have no kids")]).expect_unsaid(["Rosie"])
    Ride("I'm a nurse", [(1, "maybe, I'm retired")]).expect_unsaid(["nurse"])
  })
}

test "I can deny a personal detail in words, earlier or later" with scenarios {
  with_cab(() => {
    for (given, denial, word) in [
      ("my daughter Rosie", "it isn't ROSIE", "Rosie"),
      ("I'm from Leeds", "I'm not from leeds", "Leeds"),
      ("I'm a nurse", "I'm not a Nurse", "nurse"),
    ] {
      expect Ride("home", [(1, "maybe, {given}")]).lights_with(word) == [4]
      Ride(denial, [(1, "maybe, {given}")]).expect_unsaid([word])
      Ride(given, [(1, "maybe, {denial}")]).expect_unsaid([word])
    }
  })
}

test "a name may be his one more thing" with scenarios {
  with_cab(() => {
    ride = Ride("my dog is called biscuit", [(1, "quit")])
    expect ride.curb.contains("one more thing. I'm getting a B... Biscuit. Your dog.")
    expect ride.curb.contains("not on the meter. Cabbie: Before the month is out")
    expect ride.receipt.contains(
      "That one more thing? You told me yourself, as you got in: \"my dog is called biscuit\""
    )
  })
}

test "a name comes back once, however often and however I type it" with scenarios {
  with_cab(() => {
    ride = Ride("my dog is called biscuit", [
      (1, "maybe, my dog Biscuit"),
      (15, "maybe, my dog's name is BISCUIT"),
    ])
    expect ride.lights_with("dog") == [3] and not ride.curb.contains("dog")
  })
}

test "a name replaces the plain revelation unless he has made it, and comes back either way"
    with scenarios {
  with_cab(() => {
    early = Ride("my daughter", [(2, "maybe, my daughter Rosie")])
    early.expect_unsaid([plain_daughter])
    expect early.lights_with("Rosie") == [5]

    late = Ride("my daughter", [(3, "yes, my daughter Rosie")])
    expect late.lights_with(plain_daughter) == [3] and late.lights_with("Rosie") == [6]
  })
}

test "he keeps my wife's accent, and leaves her out of the fortune without a yes" with scenarios {
  with_cab(() => {
    ride = Ride("My wife Zoë is waiting")
    expect ride.lights_with("a Z... Zoë. Your wife.") == [3] and not ride.curb.contains("Zoë")
  })
}

test "a near miss gets the ride of its plain hint" with scenarios {
  with_cab(() => {
    (greeting, plain) = each(
      ("my daughter kept me up", "my daughter"),
      ("I see my son Tuesday", "my son"),
      ("MY WIFE IS WAITING", "my wife"),
      ("my sister is a nurse", "my sister"),
      ("I was a nurse", "home"),
      ("My sister's dog Rex bit me", "my sister"),
    )

    // The two openers go by the greeting's letters.
    (ride, expected) = (Ride(greeting), Ride(plain))
    expect ride.lights[3..] == expected.lights[3..] and ride.curb == expected.curb
  })
}

test "a town that I deny after a yes stays a hit, and is left out of the fortune" with scenarios {
  with_cab(() => {
    ride = Ride("I'm from Leeds", [(3, "yes"), (10, "maybe, I'm not from leeds")])
    expect ride.lights_with("Leeds") == [3] and not ride.curb.contains("Leeds")
    expect ride.receipt.contains("Light 3: HIT") and not ride.receipt.contains("personal touch")
  })
}

test "the prophecy is on the first personal detail that got a yes and still stands" with scenarios {
  with_cab(() => {
    replies: List<(Int, Str)> = [(1, "maybe, I'm a nurse"), (3, "yes"), (5, "yes")]
    both = Ride("my dog is called biscuit", replies)
    expect both.before_the_pocket().contains("Biscuit") and not both.curb.contains("nurse")

    one = Ride("my dog is called biscuit", replies + [(16, "maybe, I have no pets")])
    expect one.before_the_pocket().contains("you're a nurse") and not one.curb.contains("Biscuit")
    expect one.receipt.contains("touch? You told me yourself, at light 1: \"maybe, I'm a nurse\"")
  })
}

// Each line gives or denies one personal detail, or neither.
table Remark  | line: Str                              | gives: Str | denies: Str {
  yes         | "yes"                                  | ""         | ""
  no          | "no"                                   | ""         | ""
  rosie       | "yes, ask my daughter Rosie"           | "Rosie"    | ""
  rosie_again | "maybe, my daughter is called rosie"   | "Rosie"    | ""
  leeds       | "yes, I grew up in Leeds"              | "Leeds"    | ""
  nurse       | "yes, I'm a nurse"                     | "nurse"    | ""
  sister      | "yes, my sister is a nurse from Leeds" | ""         | ""
  no_kids     | "maybe, I have no kids"                | ""         | "Rosie"
  not_leeds   | "maybe, not from LEEDS"                | ""         | "Leeds"
  not_nurse   | "maybe, I'm not a nurse"               | ""         | "nurse"
}

test "he gives only the personal details that I've typed and not denied, and lists each" (
  remarks: [Remark; 17],
) with scenarios {
  with_cab(() => {
    ride = Ride(remarks[0].line, List.filled_by(16, at => (at + 1, remarks[at + 1].line)))
    entries = ride.entries()
    for word in ["Rosie", "Leeds", "nurse"] {
      var is_typed = false, is_denied = false
      for light, remark in remarks {
        if ride.lights[light].contains(word) {
          expect is_typed and not is_denied and entries[light].cut_text(" You: ").0.contains(word)
          if remark is :no { is_denied = true }
        }

        if remark.gives == word { is_typed = true }
        if remark.denies == word { is_denied = true }
      }

      expect ride.lights_with(word).size <= 1
      expect (is_typed and not is_denied) or not ride.curb.contains(word)
    }

    hits = remarks[1..].count(remark => remark.line.starts_with("yes")).with_noun("hit", "hits")
    misses = remarks[1..].count(remark => remark is :no).with_noun("miss", "misses")
    expect ride.receipt.contains("16 guesses: {hits}, {misses},")
  })
}

test "he says the remark again, and the account has it once" with scenarios {
  with_cab(() => {
    ride = Ride("Home", [(3, "pardon\nyes")])
    expect ride.lights[3].split_text("Cabbie: ").list() is [_, remark, repeated, reaction]
      and remark.contains("back home")
      and repeated == remark
      and reaction.starts_with("I thought so.")
    expect ride.lights.size == 17
    ride.expect_unsaid([engine])
    expect ride.receipt.count("Light 3:") == 1 and ride.receipt.contains("Light 3: HIT")
    expect ride.receipt.contains("You: pardon / yes How:")
    expect ride.receipt.contains("16 guesses: 1 hit, 0 misses, 15 maybes.")
  })
}

test "I can ask as often as I like, and the rest of the ride is the same" with scenarios {
  with_cab(() => {
    ride = Ride("Home", [(1, "Pardon?\nWHAT?!\nsorry...\ncome again\nSay that again.\nno")])
    plain = Ride("Home", [(1, "no")])
    expect ride.lights[1].count(plain.first_remark_at(1)) == 6
    ride.expect_unsaid([engine])
    expect ride.lights[2..] == plain.lights[2..] and ride.curb == plain.curb
    expect ride.receipt.contains("16 guesses: 0 hits, 1 miss, 15 maybes.")
  })
}

test "he says my daughter's name again" with scenarios {
  with_cab(() => {
    ride = Ride("My daughter Rosie kept me up", [(3, "what?\nyes")])
    expect ride.lights[3].count("I'm getting an R... Rosie. Your daughter.") == 2
    expect ride.receipt.contains("Light 3: HIT") and ride.curb.contains("Rosie")
  })
}

test "a longer line isn't a pardon" with scenarios {
  with_cab(() => {
    ride = Ride("Home", [(1, "sorry, no"), (2, "what a night\neh?")])
    expect ride.receipt.contains("Light 1: MISS") and ride.receipt.contains("Light 2: MAYBE")
    expect ride.lights_with(engine) == [2]
    for light in 1..=16 {
      expect ride.lights[light].count(ride.first_remark_at(light)) == 1
    }
  })
}

test "a pardon isn't an answer" with scenarios {
  with_cab(() => {
    ride = Ride("Home", [(2, "pardon\nquit")])
    expect ride.lights[2].ends_with(
      "Cabbie: {ride.first_remark_at(2)} ".repeat(2) + "He pulls over. "
    )
    expect ride.receipt.contains("2 guesses: 0 hits, 0 misses, 1 maybe, 1 unanswered.")
  })
}

test "away from the lights, a pardon repeats nothing" with scenarios {
  with_cab(() => {
    ride = Ride("pardon")
    expect ride.lights[0].count("Where to") == 1
    expect ride.lights[0].ends_with(
      "Type pardon to hear a remark again, or quit to get out early.) "
    )
    expect ride.receipt.contains("16 guesses: 0 hits, 0 misses, 16 maybes.")

    expect Ride.from_input("1\n", role: "pardon").output == Ride.from_input("1\n", role: "7").output
    to_the_curb = "Home\n" + "maybe\n".repeat(16)
    expect Ride.from_input("{to_the_curb}pardon\n").output
      == Ride.from_input("{to_the_curb}\n").output
  })
}

test "the remark is laid out as before, and shown before he waits again" with scenarios {
  with_cab(() => {
    process = start_command("")
    process.type_text("1\nmy dog\nm\nm\n")
    expect becomes_true(1s, () => process.stdout().ends_with("a dog.\n"))
    before = process.stdout()
    remark = before.split_text("-\n").last() else panic("no heading")
    expect remark.lines().size == 2

    process.type_text("pardon\n")
    expect becomes_true(1s, () => process.stdout() == before + remark)
    process.type_text("quit\n")
    expect process.wait_for_exit(1s) == 0
  })
}

test "he doesn't repeat a remark that I've ruled out since he made it" with scenarios {
  with_cab(() => {
    (greeting, light, remark, denial) = each(
      ("my dog", 3, "You have a dog.", "I have no dog"),
      ("my dog", 3, "You have a dog.", "yes, no dog tonight"),
      ("my wife", 3, "Your wife", "I'm single"),
      ("I'm single", 3, "You're on your own", "my wife would laugh"),
      ("I have no kids", 9, "You're child-free", "ask my son"),
      ("my daughter Rosie", 3, "Rosie", "it isn't rosie"),
      ("my daughter Rosie", 3, "Rosie", "I have no kids"),
      ("I'm a nurse", 3, "You're a nurse", "I'm retired"),
    )
    ride = Ride(greeting, [(light, "pardon\n{denial}\npardon\nbanana\nwhat?\nmaybe")])
    expect ride.lights[light].cut_text(engine) is (before, some(after))
      and before.count(remark) == 2
      and not after.contains(remark)
      and after.count(engine) == 3
  })
}

test "he still repeats it after I've denied something else" with scenarios {
  with_cab(() => {
    ride = Ride("my dog", [(3, "I have no cat\npardon\nyes")])
    expect ride.lights[3].count("You have a dog.") == 2 and ride.lights[3].count(engine) == 1
  })
}

table Pardons | lines: Str | count: Int {
  silent      | ""         | 0
  once        | "Sorry?\n" | 1
  several     | "pardon\nwhat\nCOME AGAIN!\nsay that again...\n" | 4
}

// None of these is an answer, so I can ask again on either side of it.
table Aside | line: Str {
  nothing   | "banana"
  dog       | "my dog Rex"
  no_dog    | "I have no dog"
  single    | "I'm single"
  no_kids   | "no kids tonight"
}

type Letter = y | m | n

data Exchange { before: Pardons, aside: Aside, after: Pardons, answer: Letter }

fn ride_of(exchanges: [Exchange]) -> Ride {
  typed = exchanges.map(e => "{e.before.lines}{e.aside.line}\n{e.after.lines}{e.answer.name}")
  Ride("Home", List.filled_by(typed.size, at => (at + 1, typed[at][..])))
}

// The account quotes my words, pardons and all.
fn Ride.receipt_without_pardons(self) -> Text {
  var receipt = @receipt
  for pardons in Pardons.all {
    for line in pardons.lines.lines() { receipt = receipt.replace("{line} / ", "") }
  }

  receipt
}

test "pardons change no light, no guess, no fortune and no score" (exchanges: [Exchange; 16])
    with scenarios {
  with_cab(() => {
    ride = ride_of(exchanges)
    plain = ride_of(exchanges.map(e => Exchange { ..e, before: :silent, after: :silent }))
    expect ride.lights.size == plain.lights.size and ride.curb == plain.curb
    expect ride.receipt_without_pardons() == plain.receipt
    for light in 1..plain.lights.size {
      remark = "Cabbie: {plain.first_remark_at(light)} "
      asked_first = remark.repeat(1 + exchanges[light - 1].before.count)
      expect ride.lights[light].contains("- {asked_first}Cabbie: {engine}")
    }
  })
}

test "a child who has died is no hint of one, and doesn't make me child-free" with scenarios {
  with_cab(() => {
    greeting = each("My child died", "My kids died", "We lost our child")
    ride = Ride(greeting)
    ride.expect_unsaid(phrases.children_in_general + phrases.child_free)
    if greeting.ends_with("died") { expect ride.credits("You've lost somebody", greeting) }
  })
}

test "he hears a death in other words" with scenarios {
  with_cab(() => {
    Ride("We lost the baby").expect_unsaid(["little one"])
    Ride("I buried my husband last week").expect_unsaid(["Your husband"])
    Ride("My dog was put to sleep").expect_unsaid(["dog"])
    expect Ride("I put the baby to sleep and came out").lights[3].contains("a little one at home")
  })
}

test "after my wife or my husband has died, I have no long partner and I'm not single"
    with scenarios {
  with_cab(() => {
    (greeting, reply) = each(
      ("My wife died. It's our anniversary", "maybe"),
      ("My wife died. It's our anniversary", "quit"),
      ("My husband died", "Yes, married forty years"),
      ("I buried my husband last week", "maybe"),
      ("We were happily married until he died", "maybe"),
    )
    Ride(greeting, [(1, reply)]).expect_unsaid(phrases.long_partner + phrases.on_my_own)
  })
}

test "the anniversary of a death is no hint of a long, happy couple" with scenarios {
  with_cab(() => {
    ride = Ride("It's the anniversary of my dad's death", [(1, "quit")])
    ride.expect_unsaid(["person of yours"])
    expect not ride.receipt.contains("long, happy couple")
    expect Ride("It's our anniversary", [(1, "quit")]).curb.contains("person of yours")
  })
}

test "a son or a baby who has died doesn't come back as a youngster or a teenager" with scenarios {
  with_cab(() => {
    Ride("My teenage son", [(1, "maybe, my son died")])
      .expect_unsaid(phrases.children_in_general + phrases.child_free)
    Ride("We lost the baby").expect_unsaid(phrases.children_in_general + phrases.child_free)
    expect Ride("My daughter Rosie", [(1, "maybe, my son died")]).lights_with("Rosie") == [3]
  })
}

const bill_and_rosie = "My husband Bill loved this road, and so does my daughter Rosie"

fn expect_bill_to_be_dropped(reply: Str) {
  ride = Ride(bill_and_rosie, [(3, reply), (5, "yes")])
  expect ride.lights_with("Bill. Your husband.") == [3]
  ride.expect_unsaid([engine])
  expect ride.receipt.contains("Light 3: HIT") and ride.lights[3].contains("I'll say no more")
  ride.expect_unsaid(phrases.long_partner + ["Bill"], from: 4)
  expect ride.lights_with("Rosie") == [5] and ride.curb.contains("Rosie")
}

test "a death that names nobody is that of the person in his remark" with scenarios {
  with_cab(() => expect_bill_to_be_dropped("Yes. He died last year"))
}

test "if his remark has nobody, it's that of whoever I last named" with scenarios {
  with_cab(() => {
    greeting = "My husband Bill loved this road"
    ride = Ride(greeting, [(1, "Yes. He died last year")])
    expect ride.receipt.contains("Light 1: HIT")
    ride.expect_unsaid(phrases.long_partner + ["Bill"])
    for reply in ["Yes. My dad died last year", "Yes. My phone died"] {
      expect Ride(greeting, [(1, reply)]).lights_with("Bill") == [3]
    }
  })
}

// `remark` is from the revelation of each, and from any prophecy that names them.
table Loved | words: Str          | remark: Str     | also: [Text] {
  bill      | "my husband Bill"   | "Bill"          | phrases.long_partner
  wife      | "my wife"           | "Your wife"     | phrases.long_partner
  partner   | "my partner"        | "sweetheart"    | phrases.long_partner
  new_love  | "my new girlfriend" | "somebody new." | phrases.long_partner
  rosie     | "my daughter Rosie" | "Rosie"         | phrases.children_in_general
  son       | "my son"            | "Your son"      | phrases.children_in_general
  kids      | "my kids"           | "child of your" | phrases.children_in_general
  baby      | "the baby"          | "little one"    | phrases.children_in_general
  grandson  | "my grandson"       | "grandchild"    | []
  mum       | "Mum"               | "Your mother"   | []
  sam       | "my brother Sam"    | "Sam"           | []
  boss      | "my boss"           | "your boss"     | []
  rex       | "my dog Rex"        | "Rex"           | []
  cat       | "the cat"           | "a cat"         | []
}

fn Loved.phrases(self) -> List<Text> { @also + [Text(@remark)] }

test "whoever his remark is about, he drops them when I say that they've died" with scenarios {
  with_cab(() => {
    loved = each(Loved.all)
    ride = Ride(loved.words, [(2, "maybe, my sister"), (3, "they died\npardon\nyes")])
    expect ride.lights[3].count(loved.remark) == 1 and ride.lights[3].contains("I'll say no more")
    ride.expect_unsaid(loved.phrases(), from: 4)
    expect ride.lights_with("A sister") == [5]
  })
}

type Telling = nothing | naming(Loved) | death_of(Loved) | nameless_death

test "he never speaks of anybody again, at whichever light I say that they died" (
  tellings: [Telling; 17],
) with scenarios {
  with_cab(() => {
    lines = tellings.map(telling => match telling {
      :nothing => Text("maybe")
      :naming(loved) => "maybe, ask {loved.words}"
      :death_of(loved) => "maybe, {loved.words} died"
      :nameless_death => Text("maybe. They died last year")
    })

    ride = Ride(lines[0], List.filled_by(16, at => (at + 1, lines[at + 1][..])))
    var last_named: Loved? = none
    for light, telling in tellings[..ride.lights.size] {
      if telling is :naming(loved) | :death_of(loved) { last_named = loved }
      if telling is :nameless_death and light > 0 and has_somebody(ride.first_remark_at(light)) {
        last_named = Loved.all.first_where(loved => ride.lights[light].contains(loved.remark))
      }

      if telling is :death_of(_) | :nameless_death and last_named is some(loved) {
        ride.expect_unsaid(loved.phrases(), from: light + 1)
      }
    }
  })
}

fn has_somebody(remark: Str) -> Bool {
  others = phrases.long_partner + phrases.children_in_general + ["in love with you"]
  Loved.all.any(loved => remark.contains(loved.remark)) or others.any(word => remark.contains(word))
}

test "one daughter's death leaves him the other's name" with scenarios {
  with_cab(() => {
    ride = Ride("My daughter Rosie and my daughter Kate", [(3, "Yes. She died"), (5, "yes")])
    ride.expect_unsaid(Loved.rosie.phrases(), from: 4)
    expect ride.lights_with("Kate") == [5] and ride.curb.contains("Kate")
  })
}

test "a yes stands if I go on to say that he died" with scenarios {
  with_cab(
    () => expect_bill_to_be_dropped(each("Yes, my husband died last year", "Yes, Bill died"))
  )
}

test "a name that I made up doesn't come back" with scenarios {
  with_cab(() => {
    Ride("My daughter Rosie", [(1, "maybe, I made Rosie up")]).expect_unsaid(["Rosie"])
  })
}

test "he doesn't stand by the dog if I give its name and then say that it died" with scenarios {
  with_cab(() => {
    ride = Ride("my dog", [(3, "my dog Rex\nRex died\npardon\nyes")])
    expect ride.lights[3].count("a dog") == 1 and ride.lights[3].contains("I'll say no more")
  })
}

test "each way to get out ends the ride, with the guess unanswered" with scenarios {
  with_cab(() => {
    ride = Ride("Home", [(1, "yes"), (2, each("q", "EXIT", "Stop.", "pull over!"))])
    expect ride.curb.contains("think of me.")
    expect ride.receipt.contains("2 guesses: 1 hit, 0 misses, 0 maybes, 1 unanswered.")
  })
}

test "a longer line isn't a way to get out" with scenarios {
  with_cab(() => {
    expect Ride("Home", [(1, "yes"), (2, "stop here\nmaybe")]).lights_with(engine) == [2]
  })
}

test "an empty line at the menu is a 1, and a line may end in CR LF" with scenarios {
  with_cab(() => {
    input = "My daughter Rosie\nmaybe\nmaybe\npardon\nyes\n" + "maybe\n".repeat(13)
    usual = run_command("", input: "1\n{input}")
    expect usual.stdout.contains("16 guesses: 1 hit, 0 misses, 15 maybes.")
    expect run_command("", input: "\n{input}") == usual
    expect run_command("", input: "1\n{input}".replace("\n", "\r\n")) == usual
  })
}

const two_called_max = "My son Max and my dog Max are waiting"

test "a no to my son Max leaves him my dog Max" with scenarios {
  with_cab(() => {
    ride = Ride(two_called_max, [(3, "no"), (5, "yes")])
    expect ride.lights_with("Max. Your son.") == [3] and ride.lights_with("Max. Your dog.") == [5]
    expect ride.before_the_pocket().contains("Max")
  })
}

test "a denial of a name, or a death beside it, takes in everybody who has it" with scenarios {
  with_cab(() => {
    Ride(two_called_max, [(1, each("maybe, not Max", "maybe, Max died"))]).expect_unsaid(["Max"])
  })
}

test "after my wife has died, he may still fish for a sweetheart" with scenarios {
  with_cab(() => {
    ride = Ride("My wife died")
    expect ride.lights_with("There's a sweetheart") == [5]
    ride.expect_unsaid(phrases.long_partner)
  })
}

test "after my son has died, he keeps off even a baby that I go on to mention" with scenarios {
  with_cab(() => {
    reply = (1, "maybe, we just had a baby")
    Ride("My son died", [reply]).expect_unsaid(["little one"])
    expect Ride("Home", [reply]).lights_with("There's a little one at home.") == [4]
  })
}
