test "whatever I no longer have, or only joked about, is denied even if I call it mine" {
  parting = each(
    "I no longer own",
    "I don't own",
    "we never owned",
    "I used to own",
    "I gave up",
    "we gave away",
    "I had to give up",
    "I got rid of",
    "I sold",
    "we rehomed",
    "I was joking about",
    "I joked about",
    "only kidding about",
    "I was lying about",
    "I lied about having",
  )
  for thing in [
    "my _",
    "our lovely old _",
    "the _",
    "a _",
    "my brother and my _",
    "my van or my _",
  ] {
    expect_to_be_gone("{parting} {thing}", belongings)
  }
}

test "what I gave away is denied, and so is a job or a partner that I've left" {
  expect_to_be_gone(each("I gave my _ away", "I had to give the _ up"), belongings)
  for frame in ["I left my _", "I've just left my _ for good", "I walked out on my _"] {
    expect_to_be_gone(frame, "job wife husband girlfriend marriage")
  }

  for frame in [
    "I left my _ at the bank",
    "I quit the _",
    "I resigned from my _",
    "I was fired from my _",
    "I'm no longer in my _",
  ] {
    expect_to_be_gone(frame, "job")
  }
}

test "a \"none\" denies all of the list before it" {
  list = each(
    "_, brother:",
    "a _, a van, a brother?",
    "my _ and my brother,",
    "_. Brother.",
    "As for a _ or a brother -",
  )
  for ending in [
    "none of them",
    "neither",
    "none of the above, sadly",
    "I don't have any of those",
  ] {
    expect_to_be_gone("{list} {ending}", belongings)
  }
}

test "what I've only left somewhere, or didn't give up, is still mine" {
  for (line, kept) in [
    ("I left the kids with a babysitter", "+parent +small_children"),
    ("I left my dog at home", "+dog"),
    ("I left my wife at the station", "+wife"),
    ("I left my wife's umbrella", "+wife"),
    ("I just left the office", "+earning"),
    ("I never left my job", "+earning"),
    ("I'm not joking about my dog", "+dog"),
    ("I sold my wife's car", "+wife"),
    ("I no longer see my son", "+son"),
    ("I left my job, going to the airport", "+journey -earning"),
    ("I left my job and my wife is worried", "+wife -earning"),
    ("I sold my van and my wife is glad", "+wife"),
    ("my wife, my kids: none of them like rain", "+wife +parent"),
    ("Off to see my wife. Dog or cat? Neither", "+wife -dog -cat"),
    ("Married, kids: none", "+marriage -parent"),
    ("I'm retired, dog, cat: neither", "+retired -cat -dog"),
  ] {
    expect "{line}: {heard(line)}" == "{line}: {kept}"
  }
}
