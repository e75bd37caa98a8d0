// Finds the names, home towns and trades that a line denies. "Not rosie" may come before he has
// heard of any Rosie, so this keeps whatever stands where one of them could.
part of mentions

// A bare name is denied straight after one of these. It isn't in "I wish Rosie would sleep".
const flat_negations = "no, not, never, nor, neither, isnt, arent, wasnt, aint, about"

// A denial carries on through these: "she's not called Rosie", "I don't think I was born in Leeds".
// It stops at any other word, so "I haven't been to Leeds" denies nothing.
const links = """
  a, an, from, called, named, really, actually, even, ever, exactly, quite, originally, yet, longer,
  be, been, being, born in, raised in, grow up in, grew up in, come, work as, worked as, working as,
  think, say, said, mean, that, i, im, am, is, was, were, it, its, hes, shes, her name, his name
  """

// These deny whatever their statement opens with: "Rosie isn't her name".
const corrections = """
  isnt her name, is not her name, isnt his name, is not his name, isnt my hometown,
  is not my hometown, isnt my home town, is not my home town, isnt where im from,
  is not where im from, is wrong, was a lie, was a joke
  """

// Those of a name, a home town and a trade.
const any_leads: List<Text> = ["", details.town_lead, details.trade_lead]

// For each statement, whether it's knocked down, or is like "I'm a pilot, I wish". This wider test
// is for personal details alone.
fn taken_back_in(statements: [Statement], knocked_down: [Bool]) -> List<Bool> {
  var taken_back = copy knocked_down, is_next_a_shrug = false
  for at, statement in reverse statements {
    if is_next_a_shrug { taken_back[at] = true }
    words = without_leading(statement.words, hesitations)
    if not words.is_empty() { is_next_a_shrug = words is ["i", "wish"] | ["not", "really"] }
  }

  taken_back
}

// Returns the `phrase` of each personal detail that the line would deny.
fn denied_phrases_in(
  line: Str,
  statements: [Statement],
  carried: [Bool],
  taken_back: [Bool],
) -> Set<Text> {
  var denied = Set<Text>()
  for index, statement in statements {
    for naming in statement.namings {
      if statement.stance_on(naming, taken_back[index]) is :denied {
        denied.add(statement.personal(naming, line).phrase)
      }
    }

    opens_denied = carried[index] or taken_back[index] or statement.corrects_its_opening()
    for at in statement.denied_places(opens_denied) {
      denied.extend(statement.phrases_at(at, line))
    }

    for at in 0..statement.words.size {
      key = statement.made_up_at(at, line) else continue
      denied.extend(any_leads.map(lead => lead + key))
    }
  }

  // As with a wife or a dog, he can't tell who is disowned. The names beside a death are left to
  // `cast`, since one that was denied here would contradict the yes in "Yes, Bill died".
  if statements.any(statement => statement.disowns()) { denied.add_all(spelling.as_names(line)) }

  denied
}

fn Statement.corrects_its_opening(self) -> Bool {
  clauses.find(@words, corrections) is some(at) and at <= spelling.longest_run
}

// The key of the "Rosie" in "I made Rosie up". It's all that comes before the "up", so "I made
// Rosie get up" denies no Rosie.
fn Statement.made_up_at(self, at: Size, line: Str) -> Text? {
  if not @follows_making(at) or spelling.ends_inside_a_word(line[..@starts[at]]) { return none }
  rest = line[@starts[at]..]
  run = try spelling.runs(rest, word => spelling.key(word) != "up").last()
  if spelling.key(spelling.next_word(rest[run.size..])) == "up" { spelling.key(run) } else { none }
}

// The positions of the words that a denial runs up to.
fn Statement.denied_places(self, opens_denied: Bool) -> List<Size> {
  negation_ends = Set.of(@cues.filter(cue => cue.meaning is :negation).map(cue => cue.end))
  var places = List<Size>(), is_reached = opens_denied
  for at, word in @words {
    is_after_negation = negation_ends.has(at)
      or (@follows(at, cues.denials_before) and not @follows(at + 1, cues.denials_before))
    if is_reached or (is_after_negation and @follows(at, flat_negations)) { places.push(at) }

    // The "no" in "no she's called Kate" only answers the driver.
    is_denying = is_reached or (is_after_negation and (word == "longer" or not @follows(at, "no")))
    starts_afresh = word is "i" | "im" and @is_fresh_start(at)
    is_reached = (is_denying and @follows(at + 1, links) and not starts_afresh)
      or (word == "or" and not places.is_empty())
  }

  places
}

// "Not from Florence" denies no daughter, and "not a baker" no dog. "Not Florence" denies any kind.
fn Statement.phrases_at(self, at: Size, line: Str) -> List<Text> {
  if spelling.ends_inside_a_word(line[..@starts[at]]) { return [] }

  leads: List<Text> = if @follows(at, "from, in") {
    [details.town_lead]
  } else if @follows(at, "a, an") {
    [details.trade_lead]
  } else {
    any_leads
  }

  keys = spelling.runs(line[@starts[at]..], _ => true).map(run => spelling.key(run))
  leads.flat_map(lead => keys.map(key => lead + key))
}
