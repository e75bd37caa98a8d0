// Finds what a line gives away. Where the wording could be read either way, it's read as a denial:
// to miss a hint costs the driver little, but he must never assert what was denied.
part deaths
part disownings
part drafts
part namings
part outright
part ownership
part partings
part reach
part readings
part roles
part standings
part sureness
part unnamings

import unicode
import ./answers
import ./clauses { longest_match }
import ./cues { Group }
import ./details { Detail, Kind, Personal }
import ./spelling

const owners = "my, our"
const speakers = "i, im, am, ive, we, were, weve, my, our, just, only, but"

const other_people = """
  he, she, they, hes, shes, theyre, his, her, their, friend, friends, neighbor, neighbors,
  neighbour, neighbours, colleague, colleagues, flatmate, flatmates, roommate, roommates, parents,
  aunt, aunts, uncle, uncles, cousin, cousins, niece, nieces, nephew, nephews, grandma, grandpa,
  grandmother, grandfather, in law, in laws
  """

// `denials` has every denial, and those that aren't in `sure_denials` too are doubtful. The dead
// are in `roster`.
pub data Mentions {
  hints: List<Detail> = [],
  stated: List<Detail> = [],  // the hints that were given in so many words
  denials: List<Detail> = [],
  sure_denials: List<Detail> = [],
  objections: List<Detail> = [],  // the denials that can contradict my answer
  personal: List<Personal> = [],
  denied_phrases: Set<Text> = Set(),  // any personal detail with one of these is denied
  roster: Roster = Roster {},
}

// Whether the line denies this very detail, or its person or the job, other than by a death.
pub fn Mentions.denies(self, personal: Personal) -> Bool {
  @denied_phrases.has(personal.phrase)
    or (personal.plain() is some(plain) and @objections.has(plain))
}

type Meaning = detail(Detail) | deniable(Detail) | group(Group) | negation | idiom

// A known phrase, which is the words at..end, and the position of any "I'm" or "I have" that leads
// up to it. If it's said outright, its statement's negations are about something else.
data Cue { meaning: Meaning, at: Size, end: Size, subject_at: Size?, is_outright: Bool = false }

fn Cue.details(self) -> List<Detail> {
  match @meaning {
    :detail(detail) | :deniable(detail) => [detail]
    :group(group) => copy group.members
    :negation | :idiom => []
  }
}

// How a statement carries on from the last: about somebody else, or with more of what I am.
type Sequel = other | aside | description

// A statement is listed if it carries on from an "I'm" or an "I have" in the same sentence.
data Statement {
  words: List<Text>,
  starts: List<Size>,  // where each word is in the line
  cues: List<Cue>,
  namings: List<Naming> = [],
  is_question: Bool,
  is_listed: Bool,
  ends_sentence: Bool,
  has_full_stop: Bool,
  sequel: Sequel,
  negation_at: Size?,  // the first negation
  other_person_at: Size?,  // the first mention of another person
  parting_at: Size?,  // the first "gave up", "no longer own" or the like
  denial: Cue?,  // the first cue that is a negation or starts with one, as "no money" does
  or_at: Size?,  // the first "or" after that
  reach: Reach,
  death: DeathNews,
}

pub fn in_line(line: Str) -> Mentions {
  claim every denied in result.sure_denials {
    result.denials.has(denied) and not result.hints.has(denied)
  }

  claim every denied in result.objections { result.denials.has(denied) }

  // If I may have said that I'm single or the like, nothing else in the line undoes it.
  claim every stated in standings_in(statements_in(line)) {
    if stated.opposite() is some(opposite) {
      result.hints.has(stated) or result.denials.has(opposite)
    }
  }

  // A personal detail is cut from the line itself, and comes with a hint of its person or of a job.
  claim every given in result.personal { line.contains(given.typed) }
  claim every given in result.personal {
    if given.plain() is some(hint) { result.hints.has(hint) }
  }

  statements = statements_in(line)
  outright = said_outright(statements)
  standings = standings_in(statements)
  (carried, knocked_down) = (reached_from_before(statements), reached_from_after(statements))
  taken_back = taken_back_in(statements, knocked_down)
  denied_phrases = denied_phrases_in(line, statements, carried, taken_back)
  var personal = personal_in(line, statements, taken_back)
  personal.retain(given => not denied_phrases.has(given.phrase))

  // He gathers every hint first, since any part of the line can take one away.
  var draft = Draft.new(readings_of(statements, carried, knocked_down, outright))
  draft.add_hints_from(personal)

  // These two go by the hints as I gave them, so they come before any is dropped.
  insisted = draft.hints.filter(hint => outright.has(hint))
  roster = Roster.new(statements, draft)

  // A bare "divorced" ends a marriage only if it wasn't itself dropped.
  draft.drop_what_is_gone(statements, roster, outright)
  draft.end_marriages(statements, roster)

  // The end of a marriage can be a plain denial, so it's only now that he can list those.
  plain = plain_denials(statements, draft.readings)
  draft.settle(plain, insisted + standings)

  // The hints and denials are final, and the rest is picked out by them.
  personal.retain(given => given.plain().map(hint => draft.hints.has(hint)) else true)
  named = named_directly(statements)
  stated = draft.hints.filter(hint => named.has(hint))
  sure_denials = draft.sure_denials(plain, standings)
  objections = draft.objections(statements, roster, plain)
  Draft { hints, denials, .. } = take draft
  Mentions { hints, stated, denials, sure_denials, objections, personal, denied_phrases, roster }
}

fn statements_in(line: Str) -> List<Statement> {
  var statements = List<Statement>(), is_listed = false, is_same_sentence = false
  for clause in clauses.split(line) {
    pieces = clause.words.split_where(word => word == "and")
    var first: Size = 0
    for at, piece in pieces {
      starts = clause.starts[first..first + piece.size]
      first += piece.size + 1
      words: List<Text> = if piece is ["nope" | "nah"] { ["no"] } else { copy piece }
      var sequel = Sequel.other
      if is_same_sentence and statements.last() is some(last) {
        sequel = if is_address(clause.words) and not is_listed {
          :aside
        } else {
          last.leads_to(words)
        }
      }

      pause = if at == pieces.size - 1 { clause.pause } else { none }
      var statement =
        Statement.new(words, starts, pause, is_listed, sequel, is_question: clause.pause is '?')
      statement.find_namings(line)
      is_listed = statement.ends_afresh()
        or (statement.negation_at is none and (is_listed or clauses.contains(words, am_or_have)))
      statements.push(statement)
      is_same_sentence = true
    }

    is_same_sentence = clause.pause is ','
    if not is_same_sentence { is_listed = false }
  }

  if statements.any(statement => statement.death is :told) {
    discount_anniversaries(edit statements)
  }

  statements
}

fn Statement.new(
  words: [Text],
  starts: [Size],
  pause: Char?,
  is_listed: Bool,
  sequel: Sequel,
  is_question: Bool,
) -> Statement {
  found = cues_in(words)
  negation_at = found.first_where(cue => cue.meaning is :negation)?.at
  named_at = found.first_where(cue => is_other_person(words, cue))?.at
  other_person_at = [named_at, clauses.find(words, other_people)].filter_map(at => at).min()
  denial = found.first_where(cue => {
    cue.meaning is not :idiom and longest_match(words[cue.at..], cues.negations) > 0
  })

  from = denial?.at else words.size
  var statement = Statement {
    words: copy words,
    starts: copy starts,
    cues: found,
    is_question,
    is_listed,
    ends_sentence: pause is '.' | '!' | '?' | ';' | ':',
    has_full_stop: pause is '.' | '!',
    sequel,
    negation_at,
    other_person_at,
    parting_at: parting_in(words, negation_at),
    denial,
    or_at: clauses.find(words[from..], "or").map(at => from + at),
    reach: reach_of(words[from..], pause),
    death: death_news_in(words),
  }

  statement.mark_outright()
  statement
}

const vocabulary: List<(Meaning, Text)> = details.all.map(
  detail => (Meaning.detail(detail), Text(cues.for_detail(detail)))
)
  + details.all.map(detail => (Meaning.deniable(detail), deniable_phrases(detail)))
  + Group.all.map(group => (Meaning.group(group), Text(group.phrases)))
  + [(Meaning.negation, Text(cues.negations)), (Meaning.idiom, Text(cues.idioms))]

// "Kittens" is no hint of a cat, but "no kittens" denies one.
fn deniable_phrases(detail: Detail) -> Text {
  known = "{cues.for_detail(detail)},{cues.for_denial(detail)}".split(',')
    .map(phrase => Text(phrase.trim()))
    .filter(phrase => not phrase.is_empty())
  plurals = known.map(phrase => "{phrase}s").filter(plural => not known.has(plural))
  "{cues.for_denial(detail)}, {plurals.join(", ")}"
}

// The longest phrase wins, so that "ex wife" isn't a wife and "can't pay" isn't a negation.
fn cues_in(words: [Text]) -> List<Cue> {
  var found = List<Cue>(), at: Size = 0
  while at < words.size {
    (meaning, phrases) = vocabulary.max_by(entry => longest_match(words[at..], entry.1))
      else panic("the vocabulary is empty")
    size = longest_match(words[at..], phrases)
    if size > 0 and not is_interjection(words[at..]) {
      subject_at = subject_before(words, found.last()?.end else 0, at)
      found.push(Cue { meaning, at, end: at + size, subject_at })
    }

    at += max(size, 1)
  }

  found
}

// The "no" in "no I have a dog" only answers the driver.
fn is_interjection(words: [Text]) -> Bool {
  size = longest_match(words, "no, not really, not anymore, not yet, not at all")
  (size > 0 and longest_match(words[size..], "i, im, ive, we, its") > 0)
    or (words[0] == "no" and longest_match(words[1..], "my, our, just, only, a, the") > 0)
}

// Its words, with those of these cues left blank.
fn Statement.words_outside(self, skipped: [Cue]) -> List<Text> {
  var words = @words
  for cue in skipped {
    for at in cue.at..cue.end { words[at] = "" }
  }

  words
}

// Whether the word that's `distance` words before the cue is one of these.
fn Statement.comes_before(self, cue: Cue, distance: Int, phrases: Str) -> Bool {
  cue.at >= distance and longest_match(@words[cue.at - distance..], phrases) > 0
}

// "Married" hints at a person, but only describes me.
fn is_word_for_a_person(words: [Text], cue: Cue) -> Bool {
  cue.meaning is :detail(who)
    and who.is_person()
    and words[cue.at] is not "married" | "divorced" | "teenage"
}

// The hint that I'm a parent may come from a word for me, as in "I'm a mum".
fn is_somebody_else(detail: Detail) -> Bool { detail.is_person() and detail is not :probe(:parent) }

// Whether the cue brings in somebody that the rest of its statement could be about. There's nobody
// else in "married with kids" for the kids to belong to.
fn is_other_person(words: [Text], cue: Cue) -> Bool {
  is_word_for_a_person(words, cue) and cue.meaning is :detail(who) and is_somebody_else(who)
}
