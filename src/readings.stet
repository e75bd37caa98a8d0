// Reads each cue of a statement as a hint, a denial or neither.
part of mentions

// What one statement gives away, before the rest of the line has its say.
data Reading {
  hints: List<Detail> = [],
  denials: List<Detail> = [],
  doubted: List<Detail> = [],  // what's named and may be mine, but gives no hint
  is_carried: Bool = false,    // whether a denial carried on into it from an earlier statement
  has_negated_cue: Bool = false,
}

// How the statements around one bear on it. `next` is the next that's a question or has any cues.
data Surroundings { is_carried: Bool, is_knocked_down: Bool, next: read Statement? }

// Returns a reading for each statement.
fn readings_of(
  statements: [Statement],
  carried: [Bool],
  knocked_down: [Bool],
  outright: [Detail],
) -> List<Reading> {
  var readings = List.filled(statements.size, Reading {}), is_list_denied = false
  for at, statement in statements {
    if statement.cues.is_empty() {
      is_list_denied = false
      continue
    }

    // The denial carries on in "I don't have kids, a dog or a cat", and back in "Kids? Never."
    is_carried = carried[at] or (is_list_denied and not statement.has_own_speaker())
    next = statements[at + 1..].first_where(later => later.is_question or not later.cues.is_empty())
    around = Surroundings { is_carried, is_knocked_down: knocked_down[at], next }
    readings[at] = statement.reading(around, outright)
    is_list_denied = readings[at].has_negated_cue and not statement.ends_afresh()
  }

  readings
}

// `outright` is what any part of the line says outright.
fn Statement.reading(self, around: Surroundings, outright: [Detail]) -> Reading {
  var reading = Reading { is_carried: around.is_carried }
  for cue in @cues {
    if cue.meaning is :negation | :idiom { continue }
    if @is_negated(cue, around) {
      reading.has_negated_cue = true
      if cue.meaning is :detail(detail) and outright.has(detail) and @is_trapping(cue) { continue }
      reading.deny(cue)
    } else if cue.meaning is :group(group) and not group.needs_negating {
      reading.deny(cue)
    } else if cue.meaning is :detail(detail) and @may_be_mine(cue, detail) {
      if @hint_from(cue, detail) is some(hint) {
        reading.hints.push_unique(hint)
      } else {
        reading.doubt(cue, detail)
      }
    }
  }

  reading
}

fn Reading.deny(edit self, cue: Cue) {
  for detail in cue.details() { @denials.push_unique(detail) }
}

// I may have meant it of myself after all, so he keeps off its opposite.
fn Reading.doubt(edit self, cue: Cue, detail: Detail) {
  @doubted.push_unique(detail)
  if cue.subject_at is none and detail.opposite() is some(opposite) {
    @denials.push_unique(opposite)
  }
}

fn Statement.is_negated(self, cue: Cue, around: Surroundings) -> Bool {
  around.is_carried
    or (around.is_knocked_down and not @takes_for_granted(cue))
    or @is_rebuffed(cue, around.next)
    or @negates(cue)
}

// "I don't see my son" and "the kids won't sleep" admit to them. "It's not my son" doesn't, and
// nor does "the money isn't a problem".
fn Statement.negates(self, cue: Cue) -> Bool {
  if @is_reversed(cue) { return true }
  if cue.is_outright { return false }
  if cue.at == 1 and @comes_before(cue, 1, "what") { return true }
  negation_at = @negation_at else return @shares_denial(cue)
  if cue.meaning is :detail(detail) and detail.is_concern() { return true }
  if @comes_before(cue, 1, "the") { return negation_at < cue.at }
  if not @comes_before(cue, 1, owners) { return true }
  @comes_before(cue, 2, "have, got, had") or @is_disclaimed(cue.at - 1)
}

const disclaimers = "not, isnt, arent, wasnt, werent, aint, never, no longer"

// Whether the "my" at this position is flatly denied: "no longer my", "not really my van or my".
fn Statement.is_disclaimed(self, owner_at: Size) -> Bool {
  var at = owner_at
  if @follows(at, "or, nor") {
    from = max(at - longest_description, 0)
    earlier = @words[from..at].find_last_where(word => clauses.contains([word], owners))
    if earlier is some(offset) { at = from + offset }
  }

  if @follows(at, "really, actually") { at -= 1 }
  @follows(at, disclaimers)
}

// Whether the words beside a cue turn it around: "far from retired", "debt-free".
fn Statement.is_reversed(self, cue: Cue) -> Bool {
  has_link = @follows(cue.at, "a, an, being, having, about the")
  start = if has_link { cue.at - 1 } else { cue.at }
  if @follows(start, cues.denials_before) { return true }

  // In "no money troubles", the cue's own "no" goes with the troubles.
  rest = @words[cue.end..]
  if @denial?.at == cue.at and longest_match(rest, worries) > 0 { return true }
  if rest is ["free", ..] { return not @comes_before(cue, 1, "the, {owners}") }
  longest_match(rest, cues.denials_after) > 0 and not @comes_before(cue, 1, owners)
}

// Whether the statement raises the cue only for the next one to knock it down, as "A job? No" and
// "My job? I don't have one" do.
fn Statement.is_rebuffed(self, cue: Cue, next: read Statement?) -> Bool {
  later = next else return false
  if cue.at > 1 or later.cues.is_empty() { return false }
  if not later.cues.all(other => other.meaning is :negation) { return false }
  if @is_left_standing(cue, later) { return false }
  if @comes_before(cue, 1, owners) { return clauses.contains(later.words, "one, any") }
  cue.at == 0 or @comes_before(cue, 1, "a, an, any, the")
}
