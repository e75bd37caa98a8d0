// He never asserts the opposite of what I've said, or of what I've only doubtfully denied.
import server/scenarios
import /src/main { with_cab }
import ./phrases
import ./riding { Ride }

test "single with no kids is neither a partner nor a parent" with scenarios {
  with_cab(() => {
    greeting = "Home. I'm single with no kids"
    ride = Ride(greeting)
    ride.expect_unsaid(phrases.partner + phrases.children)
    expect ride.credits("You're on your own, romantically", greeting)
  })
}

test "I'm still retired if I don't go out much" with scenarios {
  with_cab(() => {
    greeting = "Home. I'm retired so I don't go out much"
    ride = Ride(greeting, otherwise: "yes")
    ride.expect_unsaid(phrases.job)
    expect ride.credits("You're retired", greeting)
  })
}

test "I'm single if I say so straight after a denial" with scenarios {
  with_cab(() => {
    greeting = each("I'm not married I'm single", "no mate I'm single")
    ride = Ride(greeting, otherwise: each("maybe", "yes"))
    ride.expect_unsaid(phrases.partner)
    expect ride.credits("You're on your own, romantically", greeting)
  })
}

test "I'm retired if I say so straight after a denial" with scenarios {
  with_cab(() => {
    greeting = "no I don't I'm retired"
    ride = Ride(greeting, otherwise: each("maybe", "yes"))
    ride.expect_unsaid(phrases.job)
    expect ride.credits("You're retired", greeting)
  })
}

test "once I've said that I have kids, no run of answers makes me child-free" with scenarios {
  with_cab(() => Ride("I have kids", otherwise: "no").expect_unsaid(phrases.child_free))
}

test "if I say that I'm married and that I'm single, he asserts neither" with scenarios {
  with_cab(() => {
    ride = Ride("I'm married", [(1, "maybe, I'm single")])
    ride.expect_unsaid(phrases.partner + phrases.on_my_own)
  })
}

test "a doubtful denial of kids makes me neither a parent nor child-free" with scenarios {
  with_cab(() => {
    greeting = each(
      "No kids tonight, they're with the babysitter",
      "my sister has no kids",
      "I have two kids. My sister has no kids",
    )
    ride = Ride(greeting)
    ride.expect_unsaid(phrases.children + phrases.child_free)
  })
}

test "a day off isn't retirement, and no girlfriend needn't mean nobody" with scenarios {
  with_cab(() => {
    ride = Ride("I'm not working today")
    ride.expect_unsaid(phrases.job + phrases.without_a_job)

    married = Ride("I don't have a girlfriend, I have a wife")
    married.expect_unsaid(phrases.on_my_own)
  })
}

test "a sure denial of kids makes me child-free" with scenarios {
  with_cab(() => {
    ride = Ride(each("I have no kids", "no kids", "Kids? Nope"))
    expect ride.receipt.contains("Light 9: MAYBE Me: You're child-free")
    expect ride.curb.contains("You've no children to leave it to")
  })
}
