// Tells "I'm a single mum", where the mum is me, from "I'm visiting Mum".
part of mentions

// After one of these, "a mum" or "the boss" is the speaker.
const being = """
  im, i am, we are, im just, im also, im now, im still, im actually, being, became, ive been
  """

// After one of these it may be too, but it says nothing about how things are now.
const resembling = "i was, be, as, like"

// A description doesn't reach back past one of these: "I'm a nurse with two kids".
const dividers = "{owners}, with, of, about, for, to, from, who, i, im, ive, have, has, got"

// What I must have, if I am one of these. A manager or a big sister needn't have anybody that he
// could name.
table implied_by_being(role: Detail) -> Detail? {
  :particular(:mother | :father) => :probe(:parent)
  :particular(:wife | :husband)  => :particular(:marriage)
  else                           => none
}

// The hint that a cue gives, if it isn't negated.
fn Statement.hint_from(self, cue: Cue, detail: Detail) -> Detail? {
  // A new love is a state of affairs, but "new girlfriend" is something that I can be.
  may_be_a_role = (detail.is_person() or detail is :fact(:new_love))
    and longest_match(@words[cue.at..], "{descriptions}, seeing") == 0
  if may_be_a_role and @role_start(cue) is some(start) {
    return @hint_from_role(cue, detail, start)
  }

  if @casts_doubt(cue, detail) { return none }

  // One word could be either: "I'm a wife and mother", "I'm going home, Mum".
  if may_be_a_role and @sequel is :description and @words.size == 1 { return none }

  // By itself "a dad" is a cue for being one, which it isn't in "I have a mum and a dad".
  if detail is :probe(:parent) and @words[cue.at] == "a" and @is_listed { return none }
  has_children = longest_match(@words[cue.end..], "of one, of two, of three, of four, of twins") > 0
  if has_children { implied_by_being(detail) else detail } else { detail }
}

// Where the description starts, if this cue is what the speaker is, was or is like.
fn Statement.role_start(self, cue: Cue) -> Size? {
  if @follows(cue.at, being) and longest_match(@words[cue.at..], owners) == 0 { return cue.at }
  if cue.at == 1 and @words[0] is "single" | "working" { return 0 }
  for at in reverse max(cue.at - longest_description, 0)..=cue.at {
    if longest_match(@words[at..], dividers) > 0 { break }
    if longest_match(@words[at..], articles) == 0 { continue }

    // "I'm 40 and the boss" describes me, and "I'm late and the boss rang" doesn't.
    carries_on =
      at == 0 and @sequel is :description and (@words[0] != "the" or cue.end == @words.size)
    return if carries_on or @follows(at, "{being}, {resembling}") { at } else { none }
  }

  none
}

fn Statement.hint_from_role(self, cue: Cue, role: Detail, start: Size) -> Detail? {
  if @sequel is :aside or @follows(start, resembling) { return none }
  if role is :probe(:parent) {
    return if @words[cue.at] == "a" { role } else { none }
  }

  // "I'm a bit late Mum is waiting" and "I'm a dog mum" don't make me a parent.
  is_plain = @words[start..cue.at].all(word => {
    is_modifier(word) or longest_match([word], "{descriptions}, the, stay, at, home, busy") > 0
  })

  if is_plain { implied_by_being(role) } else { none }
}
