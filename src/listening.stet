// Turns the lines that the passenger types into a reply.
import ./answers
import ./cast { Cast, has_all_named }
import ./conversation { Answer, Reply }
import ./details { Detail, Personal }
import ./mentions { Mentions }

const pardons: List<Text> = ["pardon", "sorry", "what", "come again", "say that again"]

// Nothing is being guessed yet, so there's no answer to look for.
pub fn greeting(line: Str, edit cast: Cast) -> Reply {
  claim result.words == line and result.answer is none
  claim result.hints == mentions.in_line(line).hints
  claim result.stated == mentions.in_line(line).stated
  claim result.denials == mentions.in_line(line).denials
  claim result.sure_denials == mentions.in_line(line).sure_denials
  claim result.personal == mentions.in_line(line).personal
  claim result.denied_phrases == mentions.in_line(line).denied_phrases
  claim has_all_named(result.dead, line, mentions.in_line(line))
  claim every Cast.hear returned dead { result.dead.has_all(dead) }

  found = mentions.in_line(line)
  dead = cast.hear(line, found, none)
  Reply {
    words: line,
    hints: found.hints,
    stated: found.stated,
    denials: found.denials,
    sure_denials: found.sure_denials,
    personal: found.personal,
    denied_phrases: found.denied_phrases,
    dead,
  }
}

// Adds a line to a reply that has no answer yet. What the earlier lines gave away still counts.
pub fn add_line(edit reply: Reply, line: Str, guessed: Detail, edit cast: Cast) {
  // It adds what this line gave away, and nothing else.
  claim every detail: Detail {
    reply.hints.has(detail)
      == ((old reply.hints).has(detail) or mentions.in_line(line).hints.has(detail))
  }

  claim every detail: Detail {
    reply.stated.has(detail)
      == ((old reply.stated).has(detail) or mentions.in_line(line).stated.has(detail))
  }

  claim every detail: Detail {
    reply.denials.has(detail)
      == ((old reply.denials).has(detail) or mentions.in_line(line).denials.has(detail))
  }

  claim every detail: Detail {
    reply.sure_denials.has(detail)
      == ((old reply.sure_denials).has(detail) or mentions.in_line(line).sure_denials.has(detail))
  }

  claim every personal: Personal {
    reply.personal.has(personal)
      == ((old reply.personal).has(personal) or mentions.in_line(line).personal.has(personal))
  }

  claim every phrase: Text {
    reply.denied_phrases.has(phrase)
      == ((old reply.denied_phrases).has(phrase)
        or mentions.in_line(line).denied_phrases.has(phrase))
  }

  // Nobody that he takes to have died is left out or forgotten.
  claim reply.dead.has_all(old reply.dead)
  claim has_all_named(reply.dead, line, mentions.in_line(line))
  claim every Cast.hear returned dead { reply.dead.has_all(dead) }

  claim reply.words.starts_with(old reply.words) and reply.words.ends_with(line)
  claim reply.words.contains(line)
  claim every earlier: Text {
    if (old reply.words).contains(earlier) { reply.words.contains(earlier) }
  }

  // The answer is this line's. He only sets one aside if the line denies the guess or its opposite.
  claim if reply.answer is not none { reply.answer == answers.answer_in(line) }
  claim if reply.answer != answers.answer_in(line) {
    (guessed is :personal(personal) and mentions.in_line(line).denies(personal))
      or any denied in mentions.in_line(line).denials {
        denied == guessed or guessed.opposite() == denied
      }
  }

  found = mentions.in_line(line)
  for hint in found.hints { reply.hints.push_unique(hint) }
  for hint in found.stated { reply.stated.push_unique(hint) }
  for denied in found.denials { reply.denials.push_unique(denied) }
  for denied in found.sure_denials { reply.sure_denials.push_unique(denied) }
  reply.personal += found.personal
  reply.denied_phrases.add_all(found.denied_phrases)

  // A pardon names nobody, even if I have a cat called Pardon.
  if found.roster.has_a_death or not is_pardon(line) {
    reply.dead.add(cast.hear(line, found, guessed))
  }

  add_words(edit reply.words, line)
  reply.answer = none
  if answers.answer_in(line) is some(answer) and not is_at_odds(answer, found, guessed) {
    reply.answer = answer
  }
}

// Whether the line does nothing but ask to hear the remark again.
pub fn is_pardon(line: Str) -> Bool {
  pardons.has(line.trim_end_chars(ascii_set(".?! ")).lower_ascii())
}

fn add_words(edit words: Text, line: Str) {
  claim words.starts_with(old words) and words.ends_with(line) and words.contains(line)
  claim every earlier: Text {
    if (old words).contains(earlier) { words.contains(earlier) }
  }

  if not words.is_empty() and not line.is_empty() { words.add(" / ") }
  words.add(line)
}

// "No, no kids" starts with a no, but it agrees with "you're child-free". He asks again.
fn is_at_odds(answer: Answer, found: Mentions, guessed: Detail) -> Bool {
  match answer {
    :agree =>
      found.objections.has(guessed) or (guessed is :personal(personal) and found.denies(personal))
    :doubt => false
    :deny => guessed.opposite() is some(opposite) and found.objections.has(opposite)
  }
}
