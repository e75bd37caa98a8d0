// Turns the lines that the passenger types into a reply.
import ./answers
import ./conversation { Answer, Reply }
import ./details { Detail }
import ./mentions { Mentions }

// Nothing is being guessed yet, so there's no answer to look for.
pub fn greeting(line: Str) -> Reply {
  found = mentions.in_line(line)
  Reply { words: line, hints: found.hints, denials: found.denials }
}

// Adds a line to a reply that has no answer yet. What the earlier lines gave away still counts.
pub fn add_line(edit reply: Reply, line: Str, guessed: Detail) {
  claim every denied in old reply.denials { reply.denials.has(denied) }

  found = mentions.in_line(line)
  for hint in found.hints { reply.hints.push_unique(hint) }
  for denied in found.denials { reply.denials.push_unique(denied) }
  if not reply.words.is_empty() and not line.is_empty() { reply.words.add(" / ") }
  reply.words.add(line)
  reply.answer = none
  if answers.answer_in(line) is some(answer) and not is_at_odds(answer, found, guessed) {
    reply.answer = answer
  }
}

// "No, no kids" starts with a no, but it agrees with "you're child-free". He asks again.
fn is_at_odds(answer: Answer, found: Mentions, guessed: Detail) -> Bool {
  match answer {
    :agree => found.denials.has(guessed)
    :doubt => false
    :deny => guessed.opposite() is some(opposite) and found.denials.has(opposite)
  }
}
