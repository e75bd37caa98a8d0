// Whether what a line names is really mine. He credits a hint to my own words, so one that's in
// doubt is dropped.
part of mentions

const articles = "a, an, the"

// What comes after one of these is wished for, still to come, or the driver's own.
const not_yet_mine = """
  id like, id love, would like, would love, if i had, if i was, if i have, when i have, need,
  looking for, hope to be, hope to have, like to be, like to have, going to be, going to get,
  going to have, will be, will have, will get, getting, almost, work with, are you, you got, youre,
  youve, your, you are, you have
  """

// These describe whoever is the subject, who needn't be me: "John is single", "it's working".
const descriptions = """
  single, married, divorced, separated, retired, unemployed, childless, employed, self employed,
  student, studying, working, moving, tired, exhausted, happily married
  """

// So do these happen to whoever is the subject: "my tooth fell out".
const events = "fell out, fallen out, laid off, moved, broke up, split up"

// After one of these, a description isn't of me as I am now.
const not_me_now = "is, its, thats, are, was, we were, get, keep"

// These need no "my" or "the" in front.
const names = "mum, mums, mom, moms, dad, dads, hubby, seeing"

// The most words that can describe one thing, as in "a very proud stay at home dad".
const longest_description = 6

// False if it's plainly somebody else's, or only part of a name.
fn Statement.may_be_mine(self, cue: Cue, detail: Detail) -> Bool {
  if @is_in_a_name(cue) and detail.rules_out() is none { return false }
  not @is_about_others(cue) or @is_shared(detail)
}

// Whether this may be somebody else's, or not so now, or a figure of speech.
fn Statement.casts_doubt(self, cue: Cue, detail: Detail) -> Bool {
  start = @phrase_start(cue)
  leading = @words[start..cue.at]
  if @has_other_subject(cue) or @comes_before(cue, 1, "former, previous") { return true }
  if detail.is_concern() or clauses.contains(@words[start..cue.end], owners) { return false }
  if @sequel is :aside or @follows(start, not_yet_mine) { return true }
  if @follows(start, "has") or (leading is ["got", ..] and @follows_an_is(start)) { return true }
  if @words is ["good" | "great" | "nice", "job"] or @opens_with_good_job(cue) { return true }
  if clauses.contains(leading, "nearly, formerly, previously") { return true }
  if cue.subject_at is some(at) and @follows(at, supposings) { return true }
  if longest_match(@words[cue.at..], descriptions) > 0 {
    return @follows(start, not_me_now) and not @follows(start, "we are, i are")
  }

  if not detail.is_person() { return false }
  if @follows(start, "had") {
    return detail is not :fact(:small_children) | :probe(:parent)
  }

  // Nobody has the dogs in "I love dogs", or the boss in "thanks boss".
  is_bare = leading.is_empty() and longest_match(@words[cue.at..], "{articles}, {names}") == 0
  is_bare and start > 0 and cue.subject_at is none and not @follows(start, "with, have, but")
}

// "Good job it's dry in here" only means that it's lucky.
fn Statement.opens_with_good_job(self, cue: Cue) -> Bool {
  match @words[..cue.end] {
    ["good", "job"] => true
    [first, "good", "job"] => clauses.contains([first], hesitations)
    else => false
  }
}

// Whether it's said of somebody that he has no word for: "Sarah's single", "my mate got laid off".
fn Statement.has_other_subject(self, cue: Cue) -> Bool {
  if cue.subject_at is not none { return false }
  if longest_match(@words[cue.at..], "{descriptions}, {events}") == 0 { return false }
  at = if @comes_before(cue, 1, "got") { cue.at - 1 } else { cue.at }
  @follows_an_is(at) or (at > 0 and @follows(at - 1, "{owners}, the"))
}

// With its apostrophe gone, all that's left of the "is" or "has" in "Sarah's" is an s.
fn Statement.follows_an_is(self, at: Size) -> Bool {
  @words.get(at - 1) is some(word)
    and word.ends_with("s")
    and word is not "yes" | "was" | "always" | "perhaps" | "sometimes" | "years"
}

// Where the cue starts, with its modifiers: at the "a" of "I'd like a big dog".
fn Statement.phrase_start(self, cue: Cue) -> Size {
  var start = cue.at
  while start > max(cue.at - longest_description, 0) {
    if not is_modifier(@words[start - 1]) and @words[start - 1] != "the" { break }
    start -= 1
  }

  if start < cue.at or @words[cue.at] == "a" { return start }

  // He needn't know the words between in "a tabby cat" or "my lazy ginger cat".
  if @comes_before(cue, 2, "{articles}, {owners}, your") { return cue.at - 2 }
  if @comes_before(cue, 3, owners) { cue.at - 3 } else { cue.at }
}

// "My sister has a dog and a cat" ends in an aside, and "I'm 40 and a manager" in a description.
fn Statement.leads_to(self, next: [Text]) -> Sequel {
  if @words is [.., "raining", "cats"] { return :aside }
  if clauses.contains(next, "{speakers}, {verbs}") { return :other }
  rest = @words[(@other_person_at else @words.size)..]
  if clauses.contains(rest, "is, has, got, hes, shes") and not clauses.contains(rest, subjects) {
    return :aside
  }

  if @sequel is :aside { return :aside }
  has_other_person = @cues.any(cue => is_other_person(@words, cue) and @role_start(cue) is none)
  if has_other_person or clauses.contains(@words, "{owners}, ive, weve, have, got, with, to") {
    return :other
  }

  if clauses.contains(@words, being) { :description } else { @sequel }
}

// After a comma, these are what I call the driver: "home, boss".
fn is_address(words: [Text]) -> Bool {
  words is ["boss" | "brother" | "son" | "baby" | "sweetheart"]
}

// In "my sister has kids", the sister is the passenger's and the kids aren't.
fn Statement.is_about_others(self, cue: Cue) -> Bool {
  if @comes_before(cue, 1, owners) or @starts_afresh(cue) { return false }
  @other_person_at is some(at) and at < cue.at
}

const partners = "he, she, hes, shes, ex, wife, husband, hubby, {cues.for_detail(:probe(:coupled))}"

// Whether this is my own concern even though it happened to somebody else. A breakup is if it's my
// girlfriend's, and not if it's my sister's.
fn Statement.is_shared(self, detail: Detail) -> Bool {
  if detail is not :fact(:heartbroken) {
    return detail is :fact(:illness | :grief) | :particular(:hospital)
  }

  @other_person_at is some(at) and longest_match(@words[at..], partners) > 0
}
