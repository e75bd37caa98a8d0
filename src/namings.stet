// Finds the names, home towns and trades that a line gives away.
part of mentions

const town_leads = "im from, i am from, i grew up in, i was born in"
const trade_leads = "im a, im an, i am a, i am an, i work as a, i work as an"

// What comes after one of these isn't so, any more than it is after an "if".
const fancies = "{supposings}, if only, pretend, lets say, dream, dreamt, dreamed"

// A form of words that gives a personal detail. It starts at the word `lead_at`, which is its "my"
// or its "I". The detail itself starts at the word `at`, and takes up `size` bytes of the line.
data Naming { kind: Kind, lead_at: Size, at: Size, size: Size, has_verb: Bool = true }

type Stance = meant | denied | not_mine

// The personal details that a line gives as mine, in the order that it gives them.
fn personal_in(line: Str, statements: [Statement], taken_back: [Bool]) -> List<Personal> {
  claim every personal in result { line.contains(personal.typed) }

  var given = List<Personal>()
  for at, statement in statements {
    for naming in statement.namings {
      if statement.stance_on(naming, taken_back[at]) is :meant {
        given.push(statement.personal(naming, line))
      }
    }
  }

  given
}

fn Statement.personal(self, naming: Naming, line: Str) -> Personal {
  claim line.contains(result.typed)

  start = @starts[naming.at]
  Personal.new(naming.kind, line[start..start + naming.size])
}

// The position of the first word after the detail.
fn Statement.end_of(self, naming: Naming) -> Size {
  @starts.partition_point(start => start < @starts[naming.at] + naming.size)
}

// The position of the first word after the cue, and after the Rosie in "my daughter Rosie".
fn Statement.end_with_name(self, cue: Cue) -> Size {
  naming = @namings.get(@namings.partition_point(other => other.at < cue.end)) else return cue.end
  if naming.at == cue.end { @end_of(naming) } else { cue.end }
}

// "I'm from Money" is no hint of a worry.
fn Statement.is_in_a_name(self, cue: Cue) -> Bool {
  @namings.get(@namings.partition_point(other => other.at <= cue.at) - 1) is some(naming)
    and naming.has_verb
    and cue.end <= @end_of(naming)
}

fn Statement.find_namings(edit self, line: Str) {
  var found = @cues.filter_map(cue => @name_after(cue, line))
  for at in 0..@words.size {
    if (@town_after(at, line) else @trade_after(at, line)) is some(naming) { found.push(naming) }
  }

  @namings = found.sorted_by(naming => naming.at)

  // The "not" in "I work as a nurse not a doctor" doesn't deny that I work.
  for naming in found {
    if naming.kind is not :trade or @stance_on(naming, false) is not :meant { continue }
    index = @cues.partition_point(cue => cue.at < naming.lead_at)
    if @cues.get(index)?.at == naming.lead_at { @cues[index].is_outright = true }
  }
}

fn Statement.name_after(self, cue: Cue, line: Str) -> Naming? {
  :detail(:particular(person)) | :deniable(:particular(person)) = cue.meaning else return none
  lead_at = if @comes_before(cue, 1, "my") { cue.at - 1 } else { cue.at }
  if not person.has_a_name() or @words[lead_at] != "my" { return none }

  has_verb = @words[cue.end..] is ["is", "called", ..] | ["name", "is", ..]
  at = if has_verb { cue.end + 2 } else { cue.end }
  rest = try @typed_from(at, line)
  if not has_verb and @may_be_an_owner(cue, line) { return none }

  word = spelling.first_word(rest)
  is_name = spelling.is_capitalized(word)
    or (has_verb and spelling.stops_after_a_word(rest) and could_be_a_name(word))
  if not is_name { return none }
  Naming { kind: :name(person), lead_at, at, size: spelling.without_ending(word).size, has_verb }
}

// There's no name in "my son's Spanish teacher" or "my hubbys Toyota".
fn Statement.may_be_an_owner(self, cue: Cue, line: Str) -> Bool {
  typed = spelling.first_word(line[@starts[cue.end - 1]..])
  cue.meaning is :deniable(_) or @is_possessive(cue) or typed.chars.any(clauses.is_apostrophe)
}

fn could_be_a_name(word: Str) -> Bool {
  word.chars.any(unicode.is_letter)
    and not spelling.is_day_or_month(word)
    and not clauses.contains([spelling.key(word)], "{cues.negations}, {answers.fillers}")
}

fn Statement.town_after(self, lead_at: Size, line: Str) -> Naming? {
  at = try @after_lead(lead_at, town_leads)
  town = try spelling.runs(try @typed_from(at, line), spelling.is_capitalized).last()
  Naming { kind: :town, lead_at, at, size: town.size }
}

fn Statement.trade_after(self, lead_at: Size, line: Str) -> Naming? {
  at = try @after_lead(lead_at, trade_leads)
  trade = try spelling.runs(try @typed_from(at, line), _ => true).last_where(is_trade)
  Naming { kind: :trade, lead_at, at, size: trade.size }
}

fn is_trade(typed: Str) -> Bool {
  words = spelling.key(typed).words().map(word => Text(word))
  not words.is_empty() and longest_match(words, cues.trades) == words.size
}

fn Statement.after_lead(self, at: Size, leads: Str) -> Size? {
  size = longest_match(@words[at..], leads)
  if size > 0 { at + size } else { none }
}

// The rest of the line from this word on, if it comes straight after the word before.
fn Statement.typed_from(self, at: Size, line: Str) -> Str? {
  start = try @starts.get(at)
  if spelling.leads_straight_on(line[@starts[at - 1]..start]) { line[start..] } else { none }
}

fn Statement.stance_on(self, naming: Naming, is_taken_back: Bool) -> Stance {
  rest = @words[@end_of(naming)..]

  // "My daughter Rosie" takes the name for granted, so it stands or falls with the daughter.
  if not naming.has_verb {
    return if is_taken_back and rest.is_empty() { :denied } else { :meant }
  }

  if is_taken_back or is_bare_denial(rest) { return :denied }

  at = naming.lead_at
  is_fresh = @is_fresh_start(at) or @follows_a_detail(at)
  if not is_fresh and @negation_at is some(negation_at) and negation_at < at { return :denied }
  if @follows(if @follows(at, "that") { at - 1 } else { at }, fancies) { return :not_mine }

  // "A friend of my son is called Tom", and "my sister said I'm a nurse".
  is_borrowed = match naming.kind {
    :name(_) => @follows(at, "of")
    :town | :trade => not is_fresh and @other_person_at is some(other_at) and other_at < at
  }

  if is_borrowed { :not_mine } else { :meant }
}

// The denial is over by the second "I'm" of "I'm not a doctor I'm a nurse".
fn Statement.follows_a_detail(self, at: Size) -> Bool {
  @follows(at, cues.trades)
    or [1, 2, 3].any(back => at >= back and @follows(at - back, "not from, born in, up in, called"))
}
