// Tells "I have no kids" from "no kids tonight". No list could hold every way to narrow a denial,
// so this lists the few words that can't, and any other word leaves the denial in doubt.
part of mentions

const plain_words = """
  i, im, i am, ive, we, we are, we arent, weve, have, got, do not, dont, havent, aint, no, not,
  never, never had, never been, none, nor, neither, zero, 0, no longer, anymore, at all, a, an, any,
  in a, of my own, or, with no, single, married, retired, {cues.ended_marriages}
  """

// `readings` has an entry for each statement.
fn plain_denials(statements: [Statement], readings: [Reading]) -> List<Detail> {
  var plain = List<Detail>()
  for at in plain_from(statements, readings)..statements.size {
    // Without an "or", the list may have ended: "no job, a wife and kids".
    is_joined = statements[at].denial is not none or statements[at].words.has("or")
    if readings[at].is_carried and not is_joined { continue }
    for denied in readings[at].denials { plain.push_unique(denied) }
  }

  plain
}

// The position of the first statement from which the line has nothing but plain denials. It comes
// after a full stop, or after nothing but an answer.
fn plain_from(statements: [Statement], readings: [Reading]) -> Size {
  is_plain = List.filled_by(statements.size, at => statements[at].is_plain(readings[at].denials))
  last = is_plain.find_last_where(plain => not plain) else return 0
  if statements[..last + 1].all(statement => statement.only_answers()) { return last + 1 }
  stop =
    statements[last..].find_where(statement => statement.has_full_stop) else return statements.size
  last + stop + 1
}

fn Statement.only_answers(self) -> Bool {
  without_leading(@words, hesitations).is_empty() or answers.lone_answer(@words) is not none
}

// Whether it has only plain words, and things that it denies.
fn Statement.is_plain(self, denials: [Detail]) -> Bool {
  if @is_question and @denial is not none { return false }
  if answers.lone_answer(@words) is :deny { return true }

  things = @cues.filter(cue => cue.details().any(detail => denials.has(detail)))
  if things.any(cue => @is_narrowed(cue)) { return false }

  // "Fine" is no plain word, but in "money is fine" it's inside the cue, which is skipped below.
  if things.any(cue => cue.meaning is :group(:comfortable)) { return false }

  words = @words_outside(things)
  var rest = without_leading(words, "{hesitations}, yes, yeah, yep, yup, yea, aye")
  while not rest.is_empty() and rest is not ["any", "more"] {
    size = if rest[0].is_empty() { 1 } else { longest_match(rest, plain_words) }
    if size == 0 { return false }
    rest = rest[size..]
  }

  true
}

// Whether less than the thing itself is denied, though every word is plain: "not at work", "no
// teenage kids", "I'm not a child", "Dad never married".
fn Statement.is_narrowed(self, cue: Cue) -> Bool {
  previous = @cues.get(@cues.partition_point(other => other.at < cue.at) - 1)
  is_person = cue.details().any(detail => detail.is_person())
  (@is_trapping(cue) and cue.details().any(detail => detail.tie() is not none))
    or (previous?.end == cue.at and previous?.meaning is not :negation)
    or (is_person and @comes_before(cue, 2, "not a, not an, longer a, im no, am no"))
    or cue.at < (@denial?.at else 0)
}

// What a line names outside a question, and not just by its trappings, as "my pension" does.
fn named_directly(statements: [Statement]) -> List<Detail> {
  var named = List<Detail>()
  for statement in statements {
    for cue in statement.cues {
      if statement.is_question or statement.is_trapping(cue) { continue }
      if cue.meaning is :detail(detail) { named.push_unique(detail) }
    }
  }

  named
}

// Whether the line may say the reverse too: "I don't have a girlfriend, I'm married", or "never
// married, single".
fn is_disputed(denied: Detail, hints: [Detail], standings: [Detail]) -> Bool {
  standings.has(denied)
    or hints.any(hint => hint.tie() is some(tie) and denied == :probe(tie.whole))
}
