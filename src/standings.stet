// A standing is being single, retired or the like, which denies its opposite. No list of words can
// tell "I don't drive I'm retired" from "I don't feel I'm retired". So wherever a line may state a
// standing and he hasn't taken it as a hint, he rules out the opposite all the same.
part of mentions

// An "I'm" after one of these plainly states nothing. One after "before" or "once" may.
const conditions = "if, unless, whether, when im, when i am, am i, do i, have i"

// A denial plainly takes in an "I'm" that comes after one of these.
const denied_reports = """
  dont think, not think, dont believe, wouldnt say, never said, not saying, doesnt mean,
  its not that, its not like
  """

// The standings that a line states, or may.
fn standings_in(statements: [Statement]) -> List<Detail> {
  var standings = List<Detail>(), follows_denial = false
  for statement in statements {
    for index, cue in statement.cues {
      :detail(detail) = cue.meaning else continue
      if detail.opposite() is not none and statement.may_state(index, follows_denial) {
        standings.push_unique(detail)
      }
    }

    if statement.negation_at is not none { follows_denial = true }
  }

  standings
}

// `follows_denial` is whether an earlier statement in the line has a negation.
fn Statement.may_state(self, index: Size, follows_denial: Bool) -> Bool {
  cue = @cues[index]
  if longest_match(@words[cue.at..], cues.trappings) > 0 { return false }
  if cue.subject_at is some(at) { return not @only_supposes(at) }

  // After a negation, any "I'm" since the last cue will do: "I don't I'm in fact retired".
  previous = @cues.get(index - 1)
  start = previous?.end else 0
  is_negated = @negation_at is some(at) and at < cue.at
  if is_negated and clauses.find(@words[start..cue.end], "{am_or_have}, i work") is some(at) {
    return not @only_supposes(start + at)
  }

  // With no "I'm", it may be tacked on, as in "never married, single" and "no just retired".
  if @is_question or not (is_negated or follows_denial) { return false }
  if previous is some(negation) and negation.meaning is :negation {
    return @words[negation.at] == "no" and cue.end == @words.size
  }

  @words[start..cue.at].all(word => is_modifier(word))
    and longest_match(@words[cue.end..], "or, nor, life, {verbs}") == 0
}

// Whether the subject at this position is plainly inside an "if" or an "I don't think".
fn Statement.only_supposes(self, at: Size) -> Bool {
  if @words[at] == "were" and @follows(at, "i, we, you, they, never") { return true }
  is_negated = @negation_at is some(negation_at) and negation_at < at
  @follows(at, conditions) or @follows(at, if is_negated { denied_reports } else { "you think" })
}

// To be divorced or widowed rules out what being separated does, though he hears no fresh breakup.
fn Statement.ends_a_marriage(self, cue: Cue, denials: [Detail]) -> Bool {
  if cue.meaning is :detail(:particular(:wife | :husband) | :probe(:coupled)) {
    is_over = longest_match(@words[cue.end..], "any more, anymore") > 0
    return @follows(cue.at, "longer with my") or (is_over and @follows(cue.at, "not with my"))
  }

  if longest_match(@words[cue.at..], cues.ended_marriages) == 0 { return false }
  if cue.subject_at is some(at) { return not @only_supposes(at) }
  if cue.meaning is :detail(detail) and denials.has(detail) { return false }
  not @is_question and not @is_about_others(cue) and not @has_other_subject(cue)
}
