import ./cast

// Which of a daughter, two towns and a trade the line denies, or says has died.
fn personal_denied(line: Str) -> Text {
  known = [
    Personal.new(:name(:daughter), "Rosie"),
    Personal.new(:town, "New York"),
    Personal.new(:town, "St. Albans"),
    Personal.new(:trade, "nurse"),
  ]
  var cast = cast.Cast.new()
  found = in_line(line)
  denied = found.denied_phrases.union(cast.hear(line, found, none).names)
  known.filter(personal => denied.has(personal.phrase)).map(personal => personal.typed).join(", ")
}

fn expect_to_deny(denied: Str, lines: [Str]) {
  for line in lines {
    for typed in [line.lower_ascii(), line.upper_ascii(), Text(line), "maybe, {line}. Go on"] {
      expect "{typed}: {personal_denied(typed)}" == "{typed}: {denied}"
    }
  }
}

test "a name can be denied in many ways, and in any capitals" {
  expect_to_deny("Rosie", [
    "not Rosie",
    "it isn't Rosie",
    "her name isn´t 'Rosie' at all",
    "my daughter is not called Rosie",
    "Kate not Rosie",
    "not Kate or Rosie",
    "neither Kate nor Rosie",
    "there's no Rosie",
    "I never said Rosie",
    "I don't think she's called Rosie",
    "Rosie? Nope",
    "Rosie isn't her name",
    "I lied about Rosie",
    "I was joking about Rosie",
    "Rosie died",
    "I'm going to Rosie's funeral",
  ])
  expect personal_denied("my daughter Rosie, just kidding") == "Rosie"
}

test "a town can be denied in many ways, and in any capitals" {
  town = each("New York", "St. Albans")
  expect_to_deny(town, [
    "not from {town}",
    "not {town}",
    "I don't come from {town}",
    "I didn't grow up in {town}",
    "I wasn't born in {town}",
    "I'm not from Hull or {town}",
    "I wish I was born in {town}",
  ])
  expect_to_deny("New York", [
    "New York? No",
    "I'm from New York, just kidding",
    "New York isn't my home town",
  ])
  expect_to_deny("St. Albans", ["not from St Albans"])
}

test "a trade can be denied in many ways, and in any capitals" {
  expect_to_deny("nurse", [
    "not a nurse",
    "I'm not really a nurse",
    "I'm no nurse",
    "I'm no longer a nurse",
    "I'm not a nurse any more",
    "I used to be a nurse",
    "I've never been a nurse",
    "I wish I was a nurse",
    "I'm far from being a nurse",
    "I'm not, sadly, a nurse",
    "I'm not a vet, a nurse or a cook",
    "A nurse? No",
    "I'm a nurse. Well, not any more",
    "I don't feel I'm a nurse",
    "I'm a nurse, I wish",
    "I'm a nurse. Well, not really",
  ])
}

test "a denial of something else leaves a name, a town and a trade alone" {
  expect_to_deny("", [
    "no, Rosie",
    "not Kate, Rosie",
    "no it's Rosie",
    "no she's called Rosie",
    "not Rosie's fault",
    "Rosie isn't sleeping",
    "I don't see Rosie much",
    "I wish Rosie would sleep",
    "not from Rosie",
    "not from York",
    "not from New Jersey",
    "I don't live in New York",
    "I'm far from New York",
    "I haven't been to New York in years",
    "a funeral in New York",
    "I'm a nurse, not a doctor",
    "no actually I'm a nurse",
    "I'm not a doctor I'm a nurse",
    "no I was born in New York",
  ])
}

test "whatever he takes for a name or a town, a \"not\" denies it" (letters: Text) {
  for line in ["my dog is called {letters}", "my son Jo{letters}", "I'm from Le{letters}"] {
    for personal in in_line(line).personal {
      expect in_line("not {personal.typed}").denies(personal)
      expect not personal.typed.chars.any(c => c.is_unsafe_to_print())
    }
  }
}

test "whatever I made up is denied, just as if I'd been joking about it" {
  for thing in ["Rosie", "New York", "St. Albans"] {
    expect_to_deny(thing, [
      "I was joking about {thing}",
      "I made {thing} up",
      "sorry I just made '{thing}' up for fun",
      "I was making {thing} up",
    ])
  }

  expect_to_be_gone(each("I made my _ up", "I was making the _ up"), belongings)
  expect heard("I made my daughter Rosie up") == heard("I was joking about my daughter Rosie")
}

test "to make somebody get up, or not to have made them up, denies nothing" {
  for frame in ["I made _ get up", "I made _ tea", "I picked _ up", "I never made _ up"] {
    expect_to_deny("", [frame.replace("_", "Rosie")])
    expect heard(frame.replace("_", "my son")) == "+son"
  }
}
