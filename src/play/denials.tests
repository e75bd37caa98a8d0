// He never asserts what I've denied.
import server/scenarios
import /src/main { with_cab }
import ./phrases
import ./riding { Ride, Typing }

// Each `bait` gets him to say `bite`, and then the words take it away.
table Denial | bait: Str                  | bite: Str   | words: Str                 | forbidden: [Text] {
  children   | "my daughter and the baby" | "daughter"  | "I don't have children"    | phrases.children
  partner    | "my wife, our anniversary" | "Your wife" | "I'm single"               | phrases.partner
  marriage   | "my wife"                  | "Your wife" | "I'm not married"          | phrases.marriage
  job        | "my boss, I hate my job"   | "your boss" | "I have no job"            | phrases.job
  money      | "the rent"                 | "money"     | "It isn't about the money" | phrases.money
  pets       | "my dog and my cat"        | "a dog"     | "no pets"                  | phrases.pets
}

test "what I deny in my own words is never asserted afterward" (denial: Denial, typing: Typing)
    with scenarios {
  with_cab(() => {
    lines = typing.map(typed => "{typed.line}\n").join("") + "yes\n".repeat(16)
    expect Ride(denial.bait).said().contains(denial.bite)
    Ride.from_input("{denial.bait}\n{denial.words}\n{lines}").expect_unsaid(denial.forbidden)
  })
}

test "a denial can come after what it denies" with scenarios {
  with_cab(() => {
    ride = Ride("Home. Kids aren't for me, and money isn't a problem", otherwise: "yes")
    ride.expect_unsaid(phrases.children + phrases.money)
  })
}

test "a denial counts whichever key I use for an apostrophe" with scenarios {
  with_cab(() => {
    answer = each("yes", "maybe", "no")
    Ride(each("I don´t have kids", "I don t have kids"), otherwise: answer)
      .expect_unsaid(["a child of your own"])
  })
}

test "a denial isn't cut short by a list or a pause" with scenarios {
  with_cab(() => {
    answer = each("yes", "maybe", "no")
    Ride("I don't have a car, a dog or kids", otherwise: answer).expect_unsaid(["You have a dog"])
    Ride("I don't work or have kids", otherwise: answer).expect_unsaid(["a child of your own"])
    Ride("I have never, ever been married", otherwise: answer).expect_unsaid(["You're married"])
    Ride("I'm not, sadly, retired", otherwise: answer).expect_unsaid(["You're retired"])
  })
}

test "what I raise and then knock down is denied" with scenarios {
  with_cab(() => {
    answer = each("yes", "maybe", "no")
    Ride("Kids? Nope", otherwise: answer).expect_unsaid(["a child of your own"])
    Ride("Me married? Never", otherwise: answer).expect_unsaid(["You're married"])
    Ride("A wife and kids? No.", otherwise: answer).expect_unsaid(["Your wife"])
    Ride("I'm married. Well, not any more.", otherwise: answer).expect_unsaid(["You're married"])
  })
}

test "no money worries isn't a money worry, and far from retired isn't retired" with scenarios {
  with_cab(() => {
    answer = each("yes", "maybe", "no")
    Ride("I don't have any money worries", otherwise: answer).expect_unsaid(["It's money."])
    Ride("I'm debt-free", otherwise: answer).expect_unsaid(["It's money."])
    Ride("I'm far from retired", otherwise: answer).expect_unsaid(["You're retired"])
    Ride("the kids aren't mine", otherwise: answer).expect_unsaid(["a child of your own"])
  })
}

test "I can deny a remark before he makes it" with scenarios {
  with_cab(() => {
    answer = each("yes", "maybe", "no")
    Ride("I'm not proud of my job", otherwise: answer).expect_unsaid(["really proud of"])
    Ride("I have no youngster at home", otherwise: answer).expect_unsaid(["a youngster at home"])
    Ride("I have no work", otherwise: answer).expect_unsaid(["earning a living"])
    for padding in 0..7 {
      Ride("I have no talent" + ".".repeat(padding), otherwise: answer).expect_unsaid(["a talent"])
    }
  })
}

test "he doesn't give me back the husband or the wife that I've said is gone" with scenarios {
  with_cab(() => {
    answer = each("yes", "maybe", "no")
    Ride("I'm a widow", otherwise: answer).expect_unsaid(["the same person"])
    Ride("I'm divorced", otherwise: answer).expect_unsaid(["the same person"])
    Ride("my wife passed last year", otherwise: answer).expect_unsaid(["Your wife"])
    Ride("I'm no longer with my husband", otherwise: answer).expect_unsaid(["Your husband"])
  })
}

test "what I've left, given up or taken back isn't credited to me" with scenarios {
  with_cab(() => {
    answer = each("yes", "maybe", "no")
    Ride("I left my job", otherwise: answer).expect_unsaid(phrases.job)
    Ride("I no longer own my dog", otherwise: answer).expect_unsaid(["You have a dog"])
    Ride("I was joking about my dog", otherwise: answer).expect_unsaid(["You have a dog"])

    ride = Ride("wife, kids, dog: none of them", otherwise: answer)
    ride.expect_unsaid(phrases.marriage + phrases.children + phrases.pets)
  })
}

test "somebody who is no longer mine, or never was, isn't handed back" with scenarios {
  with_cab(() => {
    answer = each("yes", "maybe", "no")
    Ride("He's no longer my husband", otherwise: answer).expect_unsaid(["Your husband"])
    Ride("She was never my wife", otherwise: answer).expect_unsaid(["Your wife"])
    Ride("She's not actually my daughter", otherwise: answer).expect_unsaid(["Your daughter"])
    Ride("He isn't really my son", otherwise: answer).expect_unsaid(["Your son"])
    Ride("It's no longer my job", otherwise: answer).expect_unsaid(["earning a living"])
    expect Ride("I'm not sure my wife would agree").lights_with("Your wife") == [3]
  })
}

test "if money is fine, it isn't the worry" with scenarios {
  with_cab(() => {
    answer = each("yes", "maybe", "no")
    Ride(each("Money is fine", "money's fine"), otherwise: answer).expect_unsaid(["It's money."])
  })
}

test "he hears a denial at either end of a long line, and quotes all of it" with scenarios {
  with_cab(() => {
    padding = each("Home. ", "home, ", "home and ", "home ").repeat(50)
    for line in ["{padding}I have no kids", "I have no kids. {padding.trim()}"] {
      Ride(line).expect_unsaid(phrases.children)

      ride = Ride("my kids", [(1, "maybe, {line}")])
      ride.expect_unsaid(phrases.children)
      expect ride.receipt.contains("You: maybe, {line} How:")
    }
  })
}

test "his excuse for the dog gives me no child" with scenarios {
  with_cab(() => {
    ride = Ride("I have a dog. I have no kids", [(3, "no")])
    expect ride.receipt.contains("You have a dog. You: no How:")
    ride.expect_unsaid(phrases.children)
  })
}
