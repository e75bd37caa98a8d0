test answer_in {
  "y"                        => :agree
  "YES!"                     => :agree
  "Oh wow yes I do"          => :agree
  "no doubt about it"        => :agree
  "How did you know?"        => :agree
  "Right."                   => :agree
  "yes, no question"         => :agree
  "oh god yes"               => :agree
  "yeah no doubt"            => :agree
  "dead right"               => :agree
  "yeah sort of"             => :doubt
  "m"                        => :doubt
  "hmm"                      => :doubt
  "I'm not sure"             => :doubt
  "no idea"                  => :doubt
  "yes and no"               => :doubt
  "Yes, sort of"             => :doubt
  "I doubt it"               => :doubt
  "n"                        => :deny
  "Hmm, no."                 => :deny
  "no but my sister is"      => :deny
  "Absolutely not"           => :deny
  "of course not"            => :deny
  "I don’t think so"         => :deny
  "I'm not"                  => :deny
  "Me? Never."               => :deny
  "absolutely wrong"         => :deny
  "yeah nah"                 => :deny
  "yeah no"                  => :deny
  "of course I don't"        => :deny
  "that's not correct"       => :deny
  "hell no"                  => :deny
  "yes not really"           => none
  "indeed not"               => none
  "true love never came"     => none
  ""                         => none
  "right now I'm busy"       => none
  "no one has asked me that" => none
  "nothing like a taxi"      => none
  "Yes. No."                 => none
  "no, maybe"                => none
}

test "every phrase reads as its own answer" {
  for answer in Answer.all {
    for phrase in "{leading_phrases(answer)},{lone_phrases(answer)}".split(',') {
      expect answer_in(phrase) == answer
    }
  }
}

test "a plain no can be followed by any words without becoming a yes" (rest: Text) {
  expect answer_in("no, {rest}") is :deny | none
}

test "no way of saying yes turns the no that follows it into a hit" {
  for yes in leading_phrases(:agree).split(',') {
    for no in "{leading_phrases(:deny)},{lone_phrases(:deny)}".split(',') {
      expect answer_in("{yes} {no}") is :deny | none
    }
  }
}
