// Finds what a line names only to say that it's gone, or was never there, even with a "my" in
// front: "I left my job", "I was joking about my dog", "wife, kids, dog: none of them".
part of mentions

const partings = """
  gave up, give up, given up, gave away, give away, given away, got rid of, sold, rehomed,
  joking about, joked about, kidding about, lying about, lied about
  """

// These are partings when they're negated: "I no longer own my dog".
const keepings = "own, owned, longer in, longer at, longer do"

// These only part me from a job or a partner. I still have the kids that I left with a babysitter.
const leavings = "left, quit, walked out on, walked out of, resigned from, fired from, sacked from"

// And I still have a partner that I left somewhere.
const whereabouts = "at, in, on, with, by, outside, home, behind, asleep, waiting"

// A statement that's made of these alone can deny a list.
const nones = """
  none, neither, no, not, any, either, of, them, those, these, that, the, above, i, ive, we, have,
  got, do, dont, havent
  """

fn given_up(statements: [Statement]) -> List<Detail> {
  var gone = List<Detail>(), is_listing = false
  for statement in statements {
    lost = statement.cues.filter(
      cue => statement.parts_with(cue) or (is_listing and statement.is_item(cue))
    )
    for cue in lost {
      for detail in cue.details() { gone.push_unique(detail) }
    }

    is_listing =
      not statement.ends_sentence and (statement.parting_at is not none or not lost.is_empty())
  }

  gone
}

// "I'm not joking about my dog" has no parting, and nor has "I own my dog".
fn parting_in(words: [Text], negation_at: Size?) -> Size? {
  until = negation_at else words.size
  clauses.find(words[..until], partings)
    else clauses.find(words[until..], keepings).map(at => until + at)
}

fn Statement.parts_with(self, cue: Cue) -> Bool {
  // I'm still out of work if I've "given up looking for a job".
  if cue.meaning is :detail(:fact(:between_jobs)) or @is_possessive(cue) { return false }

  start = @phrase_start(cue)
  if @parting_at is some(at) and at < start {
    if @follows(start, "{partings}, {keepings}, about having, about owning, or, nor") {
      return true
    }
  }

  if @follows_making(start) and @words[@end_with_name(cue)..] is ["up", ..] { return true }
  if @negation_at is some(at) and at < start { return false }
  rest = @words[cue.end..]
  if @follows(start, "gave, give, given") { return longest_match(rest, "away, up") > 0 }
  if not @follows(start, leavings) { return false }
  @words[cue.end - 1] == "job"
    or (cue.meaning is :detail(detail)
      and detail.tie() is :partner
      and longest_match(rest, whereabouts) == 0)
}

fn Statement.follows_making(self, at: Size) -> Bool {
  @follows(at, "made, making") and not @follows(at - 1, "not, never, havent, wasnt")
}

// It's the car that's gone in "I sold my wife's car". With no apostrophe, "my dogs" could be
// either.
fn Statement.is_possessive(self, cue: Cue) -> Bool {
  @words[cue.end - 1].ends_with("s") and cue.details().any(detail => {
    detail is :particular(:wife | :husband | :mother | :father) | :probe(:coupled)
  })
}

// Whether all that the statement does is name one more: "I left my wife and my kids".
fn Statement.is_item(self, cue: Cue) -> Bool {
  is_thing = is_word_for_a_person(@words, cue) or longest_match(@words, owners) > 0
  is_thing and cue.end == @words.size and @phrase_start(cue) == 0
}

// The items of each list that ends in a "none of them".
fn struck_out(statements: [Statement]) -> List<Detail> {
  var gone = List<Detail>(), none_at: Size? = none
  for at, statement in reverse statements {
    if statement.says_none() { none_at = at }
    end = none_at else continue
    if at < end - 1 and not statement.lists_on_into(statements[at + 1]) {
      none_at = none
      continue
    }

    for cue in statement.cues {
      if cue.is_outright or statement.words[cue.end..] is not [] | ["or" | "nor", ..] { continue }

      // A "none" by itself counts things, so I'm married in "married, kids: none".
      is_description = longest_match(statement.words[cue.at..], descriptions) > 0
      if is_description and statements[end].words is ["none"] { continue }
      for detail in cue.details() { gone.push_unique(detail) }
    }
  }

  gone
}

fn Statement.says_none(self) -> Bool {
  without_leading(@words, "{hesitations}, {nones}").is_empty()
    and @denial is not none
    and clauses.contains(@words, "none, neither, any of, either of")
}

// A list stays in its sentence, unless its items are sentences of one word: "Wife. Kids. Dog."
fn Statement.lists_on_into(self, next: Statement) -> Bool {
  not @ends_sentence
    or (@words.size == 1 and next.words.size == 1 and next.has_full_stop and not @is_listed)
}
