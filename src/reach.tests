test heard {
  "I don't have kids, a dog, or a boss" => "-parent -dog -boss"
  "no kids and I love my job"           => "+content_at_work -parent"
  "A job with no pay? No."              => "-earning"
}

test "a denial covers its whole list, whether or not he knows the other things in it" {
  expect_to_deny_anything(
    each(
      "I don't have a car, _ or a boat",
      "I haven't got a car, a boat, _",
      "I never had a house and _",
      "no car, boat or _",
      "I'm not rich, famous, or _",
      "I don't work or have any _",
      "I have no money worries, boat or _",
    )
  )
}

test "a denial that breaks off covers what it goes on to name" {
  expect_to_deny_anything(
    each(
      "I'm not, sadly, _",
      "I'm not... _",
      "I don't have, um, _",
      "I do not (thank god) have any _",
      "I have never, ever been _",
      "I'm not, and never have been, _",
    )
  )
}

test "a finished denial leaves what comes next alone" {
  for first in ["no,", "no I don't,", "not really,", "no, sadly,", "I don't have a car."] {
    for second in ["two kids", "married", "a dog or two", "I have a cat"] {
      line = "{first} {second}"
      expect (line, heard(line)) == (line, heard(second))
    }
  }
}

test "whatever he'd count as a miss denies the question that it answers" {
  question = each("_?", "Me with _?", "_ and a boat?", "You think _? Me?")
  for no in ["Nope", "Nah", "Ha! Wrong.", "Hardly", "Oh, way off", "No I have a van", "Never"] {
    expect answers.answer_in(no) is :deny
    expect_to_deny_anything("{question} {no}")
  }
}

test "whatever I take straight back is denied" {
  pause = each(",", ".", " but")
  for retraction in ["no I'm not", "well, not any more", "actually I don't", "just kidding"] {
    expect_to_deny_anything("I am _{pause} {retraction}")
  }
}

test "a no that's about something else takes nothing back" {
  for line in [
    "Kids? Two. A boat? No.",
    "Kids? Yes. A boat? Nope.",
    "How did you know I have kids? No way!",
    "I have kids, no",
    "my kids think so, I don't",
    "maybe the kids do, I don't",
  ] {
    expect (line, heard(line)) == (line, "+parent")
  }
}
