// Tells "I'm single with no kids", where the no is about something else, from "kids aren't for me".
part of mentions

// These say that the speaker is or has whatever comes next, apart from any modifiers.
const am_or_have = "im, i am, ive, i have, we are, weve, we have"
const subjects = "{am_or_have}, am, were, i, we"

const modifiers = """
  a, an, my, our, some, one, two, three, four, five, six, been, got, still, now, just, also,
  already, very, quite, both, all, long, semi, young, old, little, small, big, new, good, great,
  happy, proud, full, part, time, pretty, much, sort, kind, of, year, thirty, forty, fifty, sixty,
  seventy, always, teenage, baby
  """

// What comes after one of these is only supposed: "when I'm retired I won't go out".
const supposings = """
  if, when, once, until, unless, before, whether, suppose, imagine, id, would, hope, looking for,
  need, do i, am i, have i, you think
  """

// These start a new clause, as a comma would.
const joiners = """
  because, cos, since i, so i, so im, so ive, so we, so its, so theres, so no, so not really,
  so never, so nobody, so nothing, so dont, so cant
  """

// An "I'm" after one of these starts afresh, whatever came before: "I don't because I'm retired".
const fresh_starts = "because, cos, since, as, so, though, although, actually, honestly, sorry"

// So does one after a denial that ends on one of these: "no mate I'm single".
const closings = """
  no, nope, nah, me, it, one, any, anyone, anybody, anything, anymore, more, much, out, to, all,
  now, yet, well, really, either, ever, thanks, mate, pal, man, sir, driver, love, dear
  """

// These negations reach into an "I'm" that comes straight after them.
const openings = "nor, neither, wish, want, wanted, look"

const verbs = "is, are, was, were, isnt, arent, wasnt, werent"

// A denial that's made of these alone names nothing, so it's about what came just before it.
const bare_words = """
  no, not, never, dont, wish, i, im, thats, true, well, actually, really, longer, more, any,
  anymore, yet, way, god, thanks
  """

// These point back as well: "kids, I can't stand them".
const references = "them, they, theyre, one, for me"

// These deny a concern even to somebody who has it: "I have a mortgage that isn't a problem".
const worries = """
  problem, problems, worry, worried, worries, issue, issues, bother, concern, concerns, trouble,
  troubles
  """

// Marks the cues that are said to be so, whatever else the statement denies.
fn Statement.mark_outright(edit self) {
  negation_at = @negation_at else @words.size
  supposed_from = clauses.find(@words, supposings) else @words.size
  last_worry_at = @words.find_last_where(word => longest_match([word], worries) > 0) else 0

  // Going backward, this is whether the cue could be the subject of a denial that's further on.
  var could_be_subject = false, until = @words.size
  for index in reverse 0..@cues.size {
    cue = @cues[index]
    for at in reverse cue.end..until {
      if longest_match(@words[at..], verbs) > 0 { could_be_subject = true }
      if longest_match(@words[at..], joiners) > 0 { could_be_subject = false }
    }

    until = cue.at
    if cue.meaning is :negation {
      if not @has_own_object(index) { could_be_subject = true }
      continue
    }

    if cue.at > negation_at and not @starts_afresh(cue) { continue }
    has_worry = last_worry_at > max(negation_at, cue.at)
    if has_worry and cue.meaning is :detail(detail) and detail.is_concern() { continue }
    is_set_apart = @negation_at is not none and not could_be_subject and not @is_question
    @cues[index].is_outright = @states(cue) or (is_set_apart and cue.at < supposed_from)
  }
}

// Whether the passenger says that they are or have this, and doesn't take it straight back.
fn Statement.states(self, cue: Cue) -> Bool {
  if is_bare_denial(@words[cue.end..]) { return false }
  at = cue.subject_at else return @shares_subject(cue)
  not @follows(at, supposings)
}

// Whether one of the phrases runs up to the word at this position, or into it.
fn Statement.follows(self, at: Size, phrases: Str) -> Bool {
  [1, 2, 3].any(back => at >= back and longest_match(@words[at - back..], phrases) >= back)
}

// Whether this negation is plainly about what follows it, as in "with no kids" and "dogs not cats".
fn Statement.has_own_object(self, index: Size) -> Bool {
  cue = @cues[index]
  if @words[cue.at] == "without" or @comes_before(cue, 1, "with") { return true }
  @words[cue.at] is "no" | "not" | "never"
    and @cues.get(index - 1)?.end == cue.at
    and @cues.get(index + 1)?.at == cue.end
}

// Where the "I'm" is in "I'm newly married". There's none in "I'm afraid marriage isn't for me".
fn subject_before(words: [Text], start: Size, end: Size) -> Size? {
  for at in reverse start..end {
    if at > 0 and longest_match(words[at - 1..], subjects) == 2 { return at - 1 }
    if longest_match(words[at..], subjects) > 0 { return at }
    if not is_modifier(words[at]) { break }
  }

  none
}

fn is_modifier(word: Text) -> Bool {
  if word == "hardly" { return false }
  longest_match([word], modifiers) > 0 or word.ends_with("ly") or word.to_int() is not none
}

// "I'm 45 and single" says that I'm single. "I'm single and kids" could go on in any way.
fn Statement.shares_subject(self, cue: Cue) -> Bool {
  @is_listed
    and not @is_question
    and cue.at == 0
    and cue.meaning is :detail(detail)
    and detail.opposite() is not none
    and longest_match(@words[cue.end..], "life, {verbs}") == 0
}

fn Statement.starts_afresh(self, cue: Cue) -> Bool {
  cue.subject_at is some(at) and @is_fresh_start(at)
}

// Whether the subject at this position starts a new sentence, as it would after a comma.
fn Statement.is_fresh_start(self, at: Size) -> Bool {
  // "It's not because I'm married" may well be a denial, and "we never were married" is one.
  if @follows(at, fresh_starts) { return not @follows(at - 1, "not, isnt") }
  if @words[at] is "am" | "were" or @follows(at, openings) { return false }
  @follows(at, closings) or @cues.get(@cues.partition_point(cue => cue.end < at))?.end == at
}

// Whether its denials are over by the end, as in "I'm not married I'm old", so that an "and single"
// would carry on from the "I'm".
fn Statement.ends_afresh(self) -> Bool {
  from = @cues.last_where(cue => cue.meaning is :negation)?.end else return false
  clauses.find(@words[from..], am_or_have) is some(at) and @is_fresh_start(from + at)
}

fn is_bare_denial(words: [Text]) -> Bool {
  words.all(word => longest_match([word], bare_words) > 0)
    and clauses.contains(words, cues.negations)
}

// Whether a later denial is about something new, as the last one is in "Single with no kids, don't
// ask", in "Retired, so I don't go out" and in "I have a wife and kids, I don't go out".
fn Statement.is_left_standing(self, cue: Cue, later: Statement) -> Bool {
  if @is_question { return false }
  if cue.is_outright and @negation_at is not none { return true }
  if longest_match(later.words, joiners) > 0 { return true }
  @is_listed and not is_bare_denial(later.words) and not clauses.contains(later.words, references)
}

// "I'm retired with no pension" denies the pension, and leaves me retired.
fn Statement.is_trapping(self, cue: Cue) -> Bool {
  longest_match(@words[cue.at..], cues.trappings) > 0 or @comes_before(cue, 1, "a single")
}

// The details that a line says outright, and not just by way of their trappings.
fn said_outright(statements: [Statement]) -> List<Detail> {
  var said = List<Detail>()
  for statement in statements {
    for cue in statement.cues {
      if statement.is_trapping(cue) { continue }
      if cue.is_outright and cue.meaning is :detail(detail) { said.push_unique(detail) }
    }
  }

  said
}
