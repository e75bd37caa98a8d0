test surely_denied {
  "I'm married with no kids"                 => "parent"
  "I'm single, but I have no kids"           => "parent"
  "I have a dog. I have no kids"             => "parent"
  "no kids, no job and no pets"              => "parent earning dog cat"
  "yeah I don't have kids"                   => "parent"
  "Kids? No way"                             => "parent"
  "I'm not a mother"                         => "parent"
  "I'm not a student"                        => "studying"
  "I'm not in a relationship"                => "coupled"
  "I'm not single"                           => "single"
  "I'm not working"                          => "earning"
  "I don't work"                             => "earning"
  "I'm divorced"                             => "side_of_bed"
  "no job, a wife and kids"                  => "earning"
  "No kids. They're with the babysitter"     => ""
  "I don't have any more kids"               => ""
  "I have no teenage kids"                   => ""
  "I'm not a child"                          => ""
  "I'm not at work"                          => ""
  "I don't work well"                        => ""
  "I'm not working with kids"                => ""
  "I'm not working, I'm sick"                => ""
  "I have no babysitter"                     => ""
  "I don't have a girlfriend, I have a wife" => ""
  "I have no boyfriend, I have a girlfriend" => ""
  "I don't have a girlfriend, I'm married"   => ""
  "I don't drive I'm retired"                => ""
  "no I don't I work for myself"             => ""
  "my girlfriend's dog died"                 => ""

  // README.md gives these, and the last three are the rule's limits.
  "maybe, I'm married with no kids"          => "parent"
  "I have a son. No kids"                    => ""
  "Home, I have no kids"                     => ""
  "I have no kids. Take me home"             => ""
  "My sister is lucky. No kids"              => "parent"
}

test "to say that money is fine denies that worry alone, wherever it comes in the line" {
  fine = each("money is fine", "money's fine")
  for (frame, hints) in [
    ("_", ""),
    ("the _ these days", ""),
    ("no _", ""),
    ("maybe, but our _, thanks", ""),
    ("I pay rent but _", "+money "),
    ("my wife says _", "+wife "),
    ("_ and so is the dog", "+dog "),
  ] {
    line = frame.replace("_", fine)
    expect "{line}: {heard(line)}" == "{line}: {hints}-money"

    // By README.md's rule, "fine" isn't a word that leaves him sure.
    expect surely_denied(line) == ""
  }
}
