// What I let slip comes back, and what only looks like a hint doesn't.
import server/scenarios
import /src/main { with_cab }
import ./phrases
import ./riding { Ride }

test "what I let slip comes back as a revelation, and what I deny doesn't" with scenarios {
  with_cab(() => {
    output = Ride.from_input(
      "home to my dog and my cat\nI don't have a cat really\n" + "maybe\n".repeat(16)
    ).output
    expect output.contains("Four legs. You have a dog.")
    expect not output.contains("You have a cat.")
  })
}

test "a plain hint comes back, and isn't taken for a denial" with scenarios {
  with_cab(() => {
    for (greeting, remark) in [
      ("Home, I can't wait to see the kids", "a child of your own"),
      ("I'm dead tired, the baby was up all night", "a little one at home"),
      ("I lost my job and my wife is worried", "Your wife"),
      ("I'm happily married", "you'd pick them again"),
    ] {
      expect Ride(greeting).credits(remark, greeting)
    }
  })
}

test "a hint at light 13 makes the last light, and a later one is his one more thing"
    with scenarios {
  with_cab(() => {
    in_time = Ride("Home", [(13, "maybe, I have a cat")])
    expect in_time.lights_with("a cat") == [16] and not in_time.curb.contains("one more thing")

    late = Ride("Home", [(14, "maybe, I have a cat")])
    expect late.lights_with("a cat") == []
    expect late.curb.cut_text("one more thing").1 is some(rest) and rest.contains("You have a cat.")
  })
}

test "a single mum has told him of a child, and not of her mother" with scenarios {
  with_cab(() => {
    greeting = "I'm a single mum"
    ride = Ride(greeting)
    expect not ride.output.contains("Your mother")
    ride.expect_unsaid(phrases.partner)
    expect ride.credits("a child of your own", greeting)
  })
}

test "married with no kids is still married" with scenarios {
  with_cab(() => {
    greeting = "Home. I'm married with no kids"
    ride = Ride(greeting)
    ride.expect_unsaid(phrases.children)
    expect ride.credits("You're married", greeting)
  })
}

test "he doesn't say that I told him what I said of somebody or something else" with scenarios {
  with_cab(() => {
    for greeting in [
      "my mate has a dog",
      "Sarah's single",
      "my tooth fell out",
      "It's raining cats and dogs",
    ] {
      ride = Ride(greeting)
      expect (greeting, ride.receipt.contains("You told me yourself")) == (greeting, false)
    }
  })
}

test "it's no job of mine that it's dry in here" with scenarios {
  with_cab(() => {
    // The two openers go by the greeting's letters.
    (ride, plain) = (Ride("good job it's dry in here"), Ride("Home"))
    expect ride.lights[3..] == plain.lights[3..] and ride.curb == plain.curb
    expect Ride("I have a good job").lights_with("earning a living") == [3]
  })
}
