// Finds whether a line tells of a death, and who it names. He can't tell which of them died.
part of mentions

// A cue that ends in one of these, with or without an s, is a word for somebody. "Married" and "a
// couple" aren't.
const nouns = """
  daughter, girl, son, boy, grandchild, grandchildren, grandkid, grandson, granddaughter, wife,
  wives, missus, husband, hubby, spouse, boss, manager, ex, exes, mother, mom, mum, father, dad,
  parent, sister, brother, sibling, dog, puppy, puppies, cat, kitten, pet, animal, partner,
  girlfriend, boyfriend, gf, bf, fiance, fiancee, fiancé, fiancée, sweetheart, kid, child, children,
  offspring, youngster, baby, babies, toddler, newborn, one, teenager, teen
  """

const noun_stems: Set<Text> = Set.of(nouns.split(',').map(noun => Text(stem(noun.trim()))))

const false_alarms = "{cues.mock_deaths}, {cues.no_deaths}"

fn stem(word: Str) -> Str { word.trim_end_chars("s") }

// What a statement says about a death. "Nobody died" denies one, and "my phone died" has none.
type DeathNews = absent | denied | told

fn death_news_in(words: [Text]) -> DeathNews {
  // Most statements have no word of death, and that list is much the shortest.
  if not clauses.contains(words, cues.deaths) { return :absent }
  if has_death_word_outside(words, false_alarms) { return :told }
  if has_death_word_outside(words, cues.mock_deaths) { :denied } else { :absent }
}

fn has_death_word_outside(words: [Text], skipped: Str) -> Bool {
  var at: Size = 0
  while at < words.size {
    size = longest_match(words[at..], skipped)
    if size == 0 and longest_match(words[at..], cues.deaths) > 0 { return true }
    at += max(size, 1)
  }

  false
}

// It may be the anniversary of the death, so it's no hint of a couple.
fn discount_anniversaries(edit statements: [Statement]) {
  for edit statement in statements {
    for edit cue in statement.cues {
      if statement.words[cue.at] == "anniversary" { cue.meaning = :deniable(:fact(:settled)) }
    }
  }
}

// Who a line speaks of. If it has a death, he takes them all to have died.
pub data Roster {
  people: List<Detail> = [],    // everybody that it may speak of
  names_anybody: Bool = false,  // whether it plainly names one of them
  has_a_death: Bool = false,
}

fn Roster.new(statements: [Statement], draft: Draft) -> Roster {
  var people = people_in(statements, draft.possible_hints())
  is_widowed = statements.any(statement => statement.widows_me(draft.denials))
  if is_widowed { people.push_unique(:particular(:marriage)) }
  Roster {
    people,
    names_anybody: is_widowed or statements.any(statement => statement.names_anybody()),
    has_a_death: statements.any(statement => statement.death is :told),
  }
}

fn Roster.dead(self) -> List<Detail> {
  if @has_a_death { @people } else { [] }
}

// Everybody that a line has a word for, whether or not they seem to be mine, and those that its
// hints take for granted. "We were happily married until he died" has no word for him.
fn people_in(statements: [Statement], hinted: [Detail]) -> List<Detail> {
  var people = List<Detail>()
  for statement in statements {
    for cue in statement.cues {
      for person in statement.people_at(cue) { people.push_unique(person) }
    }
  }

  implied = hinted.filter(hint => is_somebody_else(hint) or people.is_empty())
  for person in implied.filter_map(hint => hint.person()) { people.push_unique(person) }
  people
}

fn Statement.people_at(self, cue: Cue) -> List<Detail> {
  is_noun = noun_stems.has(stem(@words[cue.end - 1]))
  if not is_noun or @words[cue.at] == "a" or @role_start(cue) is not none { return [] }
  if cue.meaning is :group(:only_child) { return [:probe(:parent)] }
  cue.details().filter_map(detail => detail.person())
}

// "I'm a widow" says who died, with no word for him.
fn Statement.widows_me(self, denials: [Detail]) -> Bool {
  @cues.any(cue => cue.meaning is :detail(:fact(:grief)) and @ends_a_marriage(cue, denials))
}

fn Statement.names_anybody(self) -> Bool {
  @cues.any(cue => not @people_at(cue).is_empty() and not @is_nobody(cue))
}

// The word for somebody brings nobody in after one of these: "she was a baby", "we had no kids".
const nobody_after = "was, were, no, any, dont have, havent, never had, your"

fn Statement.is_nobody(self, cue: Cue) -> Bool {
  start = @phrase_start(cue)
  if clauses.contains(@words[start..cue.end], "the, {owners}") { return false }
  is_address(@words[start..]) or @follows(start, nobody_after)
}

// A death contradicts no answer, so this leaves out what may be denied only by the way that one is
// told: the shared bed in "I'm a widow", and the mum and the grief in "Mum died not long ago". The
// kids in "widowed with no kids" are in `plain`, so they stay.
fn Draft.objections(
  self,
  statements: [Statement],
  roster: Roster,
  plain: [Detail],
) -> List<Detail> {
  claim every denied in result { @denials.has(denied) }

  if not roster.has_a_death { return @denials }
  var excused =
    roster.people.filter(person => not plain.has(person)) + [:probe(:side_of_bed), :fact(:grief)]
  for at, statement in statements {
    if statement.death is :told { continue }
    excused.retain(detail => not @readings[at].denials.has(detail))
  }

  @denials.filter(denied => not excused.has(denied))
}
