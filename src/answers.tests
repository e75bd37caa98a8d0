test answer_in {
  "y"                            => :agree
  "YES!"                         => :agree
  "Oh wow yes I do"              => :agree
  "no doubt about it"            => :agree
  "How did you know?"            => :agree
  "Right."                       => :agree
  "yes, no question"             => :agree
  "oh god yes"                   => :agree
  "yeah no doubt"                => :agree
  "dead right"                   => :agree
  "yeah sort of"                 => :doubt
  "m"                            => :doubt
  "hmm"                          => :doubt
  "I'm not sure"                 => :doubt
  "no idea"                      => :doubt
  "yes and no"                   => :doubt
  "Yes, sort of"                 => :doubt
  "I doubt it"                   => :doubt
  "n"                            => :deny
  "Hmm, no."                     => :deny
  "no but my sister is"          => :deny
  "Absolutely not"               => :deny
  "of course not"                => :deny
  "I don’t think so"             => :deny
  "I'm not"                      => :deny
  "Me? Never."                   => :deny
  "absolutely wrong"             => :deny
  "yeah nah"                     => :deny
  "yeah no"                      => :deny
  "of course I don't"            => :deny
  "that's not correct"           => :deny
  "hell no"                      => :deny
  "yes not really"               => none
  "indeed not"                   => none
  "true love never came"         => none
  ""                             => none
  "right now I'm busy"           => none
  "no one has asked me that"     => none
  "nothing like a taxi"          => none
  "Yes. No."                     => none
  "yes that's right"             => :agree
  "no no no"                     => :deny
  "no not really"                => :deny
  "maybe I don't"                => :doubt
  "I have a dog, yes"            => :agree
  "yeah but no"                  => none
  "exactly the opposite, right?" => none
  "I have a dog, no kids"        => none
  "no, maybe"                    => none
}

test "every phrase reads as its own answer" {
  for answer in Answer.all {
    for phrase in "{leading_phrases(answer)},{lone_phrases(answer)}".split(',') {
      expect answer_in(phrase) == answer
    }
  }
}

test "a plain no can be followed by any words without becoming a yes" (rest: Text) {
  expect answer_in("no, {rest}") is :deny | none
}

test "no way of saying yes turns the no that follows it into a hit" {
  for yes in leading_phrases(:agree).split(',') {
    for no in "{leading_phrases(:deny)},{lone_phrases(:deny)}".split(',') {
      expect answer_in("{yes} {no}") is :deny | none
    }
  }
}

fn every_phrase(answer: Answer) -> List<Text> {
  "{leading_phrases(answer)},{lone_phrases(answer)}".split(',').map(phrase => Text(phrase.trim()))
}

// These are in none of his lists, so they could mean anything.
type Unknown = clue | question | denying | rubbish | the | unlike

test "no answer counts if it runs into a word that he doesn't know" (word: Unknown, rest: Text) {
  for answer in Answer.all {
    for phrase in every_phrase(answer) {
      line = "{phrase} {word.name} {clauses.split(rest).flat_map(clause => clause.words).join(" ")}"
      expect (line, answer_in(line)) == (line, none)
    }
  }
}

test "no yes is a hit if it runs into a negative, or follows one" {
  for yes in every_phrase(:agree) {
    for negative in [
      "I don't think that's me",
      "I'm the opposite",
      "I wish",
      "my life is nothing like it",
    ] {
      for line in ["{yes} {negative}", "{yes} but {negative}", "{negative}, {yes}"] {
        expect (line, answer_in(line)) == (line, none)
      }
    }
  }
}

test "no no is a miss if it runs into a yes or a doubt" {
  for no in every_phrase(:deny) {
    for other in [
      "I agree",
      "I think you're right",
      "I can't deny it",
      "I'm not sure",
      "I have no idea",
    ] {
      for line in ["{no} {other}", "{no} but {other}"] {
        expect (line, answer_in(line) is :deny) == (line, false)
      }
    }
  }
}

test "a plain answer and a comma can be followed by any chat that isn't just another answer" {
  for (plain, answer) in [("yes", Answer.agree), ("maybe", :doubt), ("no", :deny)] {
    for chat in [
      "I don't think that's me",
      "but not often",
      "no way",
      "I doubt it",
      "exactly the opposite",
    ] {
      expect (chat, answer_in("{plain}, {chat}")) == (chat, answer)
    }
  }
}

// A small language, in which README.md's rule can be tried on every short line.
table Token | text: Str | answer: Answer? | is_plain: Bool {
  yes       | "yes"     | :agree          | true
  correct   | "correct" | :agree          | false
  maybe     | "maybe"   | :doubt          | true
  no        | "no"      | :deny           | true
  wrong     | "wrong"   | :deny           | false
  speaker   | "my"      | none            | false
  negative  | "don't"   | none            | false
  noun      | "taxi"    | none            | false
  but       | "but"     | none            | false
  comma     | ","       | none            | false
}

// Whether the rule lets this line be listed as a yes or a no. It shares no code with `answer_in`.
fn rule_allows(line: [Token], answer: Answer) -> Bool {
  starts = List.filled_by(line.size, at => at).filter(at => at == 0 or line[at - 1] is :comma)
  at = starts.first_where(start => line[start].answer is not none) else return false
  if line[at].answer != answer { return false }

  rest = line[at + 1..]
  sentence = rest[..(rest.find(:comma) else rest.size)]
  for token in sentence {
    if token.answer is some(other) and other != answer { return false }
    if token is :negative and answer is :agree { return false }
  }

  clause = sentence[..(sentence.find(:but) else sentence.size)]
  if clause.is_empty() { return true }
  line[at].is_plain and (clause[0] is :speaker or clause.all(token => token.answer == answer))
}

test "in every line of up to five words, a yes or a no counts only by README.md's rule" {
  var lines: List<List<Token>> = [[]]
  for _ in 0..5 {
    lines = lines.flat_map(line => Token.all.map(token => line + [token]))
    for line in lines {
      text = line.map(token => token.text).join(" ")
      heard = answer_in(text)
      for answer in [Answer.agree, :deny] {
        if heard == answer { expect (text, rule_allows(line, answer)) == (text, true) }

        // He can't get by with asking again: the rule's answer counts if it opens the line, and
        // there's no different one after it.
        is_sole =
          line[0].answer == answer and line.all(token => (token.answer else answer) == answer)
        if is_sole and rule_allows(line, answer) { expect (text, heard) == (text, answer) }
      }
    }
  }
}
