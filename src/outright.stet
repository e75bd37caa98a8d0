// Tells "I'm single with no kids", where the no is about something else, from "kids aren't for me".
part of mentions

// These say that the speaker is or has whatever comes next, apart from any modifiers.
const subjects = "im, i am, am, ive, i have, were, we are, weve, we have, i, we"

const modifiers = """
  a, an, my, our, some, one, two, three, four, five, six, been, got, still, now, just, also,
  already, very, quite, both, all, long, semi, young, old, little, small, big, new, good, great,
  happy, proud, full, part, time
  """

// What comes after one of these is only supposed: "when I'm retired I won't go out".
const supposings = """
  if, when, once, until, unless, before, whether, suppose, imagine, id, would, hope, looking for,
  need, do i, am i, have i, you think, you said
  """

// These start a new clause, as a comma would.
const joiners = """
  because, cos, since i, so i, so im, so ive, so we, so its, so theres, so no, so not really,
  so never, so nobody, so nothing, so dont, so cant
  """

const verbs = "is, are, was, were, isnt, arent, wasnt, werent"

// A denial that's made of these alone names nothing, so it's about what came just before it.
const bare_words = """
  no, not, never, dont, wish, i, im, thats, true, well, actually, really, longer, more, any,
  anymore, yet, way, god, thanks
  """

// These deny a concern even to somebody who has it: "I have a mortgage that isn't a problem".
const worries = "problem, problems, worry, worried, worries, issue, bother, concern"

// Marks the cues that are said to be so, whatever the statement goes on to deny.
fn Statement.mark_outright(edit self) {
  negation_at = @negation_at else @words.size
  supposed_from = min(negation_at, clauses.find(@words, supposings) else negation_at)
  has_worry = clauses.contains(@words[negation_at..], worries)

  // Going backward, this is whether the cue could be the subject of a denial that's further on.
  var could_be_subject = false, until = @words.size
  for index in reverse 0..@cues.size {
    cue = @cues[index]
    for at in reverse cue.end..until {
      if longest_match(@words[at..], verbs) > 0 { could_be_subject = true }
      if longest_match(@words[at..], joiners) > 0 { could_be_subject = false }
    }

    until = cue.at
    if cue.meaning is :negation and not @has_own_object(index) { could_be_subject = true }
    if cue.at >= supposed_from { continue }
    if has_worry and cue.meaning is :detail(detail) and is_concern(detail) { continue }
    is_stated = @subject_of(cue) is not none
    @cues[index].is_outright = if @negation_at is none {
      is_stated
    } else {
      (is_stated and not is_bare(@words[cue.end..])) or not (could_be_subject or @is_question)
    }
  }
}

// Whether this negation is plainly about what follows it, as in "with no kids" and "dogs not cats".
fn Statement.has_own_object(self, index: Size) -> Bool {
  cue = @cues[index]
  if @words[cue.at] == "without" or @comes_before(cue, 1, "with") { return true }
  @words[cue.at] is "no" | "not" | "never"
    and @cues.get(index - 1)?.end == cue.at
    and @cues.get(index + 1)?.at == cue.end
}

// Where the "I'm" is in "I'm newly married". There's none in "I'm afraid marriage isn't for me".
fn Statement.subject_of(self, cue: Cue) -> Size? {
  for at in reverse 0..cue.at {
    if at > 0 and longest_match(@words[at - 1..], subjects) == 2 { return at - 1 }
    if longest_match(@words[at..], subjects) > 0 { return at }
    word = @words[at]
    is_modifier = longest_match(@words[at..], modifiers) > 0
      or word.ends_with("ly")
      or word.to_int() is not none
    if not is_modifier { break }
  }

  none
}

fn is_bare(words: [Text]) -> Bool { words.all(word => longest_match([word], bare_words) > 0) }

// The details that a line says outright.
fn said_outright(statements: [Statement]) -> List<Detail> {
  var said = List<Detail>()
  for statement in statements {
    for cue in statement.cues {
      if cue.is_outright and cue.meaning is :detail(detail) { said.push_unique(detail) }
    }
  }

  said
}

// "Nobody died" and "the dog isn't mine" deny something, but not that I'm married.
fn Statement.spares(self, detail: Detail) -> Bool {
  if clauses.contains(@words, cues.deaths) { return clauses.contains(@words, cues.no_deaths) }
  at = clauses.find(@words, cues.disownings) else return true
  disowned = @cues.last_where(cue => cue.at < at and cue.meaning is :detail(_))
    else @cues.first_where(cue => cue.meaning is :detail(_))
  disowned?.meaning is :detail(other) and other != detail
}
