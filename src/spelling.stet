// Reads words as they were typed, with the capitals, hyphens and accents that `clauses` drops.
import unicode
import ./clauses { is_apostrophe }

// A home town has up to three words, and no trade has more.
pub const longest_run = 3

// Jan, Mar, Jun and Sun are left out, since they're names and places too.
const days_and_months = """
  monday, tuesday, wednesday, thursday, friday, saturday, sunday, mondays, tuesdays, wednesdays,
  thursdays, fridays, saturdays, sundays, mon, tue, tues, wed, weds, thur, thurs, fri, sat, january,
  february, march, april, may, june, july, august, september, october, november, december, feb, apr,
  jul, aug, sep, sept, oct, nov, dec
  """

// The word that the text starts with, if any. "Mary-Jane" and "King's" are one word each.
pub fn first_word(text: Str) -> Str {
  var end: Size = 0
  for (at, c) in unicode.char_indices(text) {
    if is_spelled(c) {
      end = at + c.utf8_size()
    } else if at == 0 or at > end or not is_joiner(c) {
      break
    }
  }

  text[..end]
}

// The first word, wherever it starts.
pub fn next_word(text: Str) -> Str {
  first_word(unicode.split_prefix_where(text, c => not is_spelled(c)).1)
}

pub fn words(text: Str) -> List<Str> {
  var found = List<Str>(), rest = text
  loop {
    rest = unicode.split_prefix_where(rest, c => not is_spelled(c)).1
    if rest.is_empty() { return found }
    word = first_word(rest)
    found.push(word)
    rest = rest[word.size..]
  }
}

// The key of each word, supposing that it's a name.
pub fn as_names(text: Str) -> Set<Text> {
  Set.of(words(text).map(word => key(without_ending(word))))
}

// Whether the text stops partway through a word, supposing that a letter comes next.
pub fn ends_inside_a_word(text: Str) -> Bool {
  (before, gap) = unicode.split_suffix_where(text, c => not is_spelled(c))
  not before.is_empty() and gap.char_count() <= 1 and gap.chars.all(is_joiner)
}

// The text's first word, its first two and its first three, as far as they're wanted and have only
// space between them.
pub fn runs(text: Str, is_wanted: fn(Str) -> Bool) -> List<Str> {
  var found = List<Str>(), rest = text
  while found.size < longest_run {
    word = first_word(rest)
    if word.is_empty() or not is_wanted(word) { break }
    rest = rest[word.size..]
    found.push(text[..text.size - rest.size])

    // The full stop in "St. Albans" ends nothing.
    if word.lower_ascii() is "st" | "mt" | "ft" { rest = rest.trim_prefix(".") }
    rest = unicode.split_prefix_where(rest, is_gap).1
  }

  found
}

// Whether this word leads straight into whatever comes next, or into its opening quote.
pub fn leads_straight_on(text: Str) -> Bool {
  (gap, rest) = unicode.split_prefix_where(text[first_word(text).size..], is_gap)
  not gap.is_empty() and rest.chars.all(c => is_apostrophe(c) or c is '"' | '“')
}

pub fn is_capitalized(word: Str) -> Bool {
  word.chars.filter(c => not is_accent(c)) is [first, second, ..]
    and unicode.is_upper(first)
    and unicode.is_lower(second)
    and not is_day_or_month(word)
}

pub fn is_day_or_month(word: Str) -> Bool {
  clauses.contains([key(without_ending(word))], days_and_months)
}

// Whether the text's first word ends it, or comes before punctuation.
pub fn stops_after_a_word(text: Str) -> Bool {
  rest = unicode.split_prefix_where(text[first_word(text).size..], is_gap).1
  next = rest.chars.first() else return true
  unicode.is_punctuation_or_symbol(next)
}

// "Rosie's" and "Rosie'll" are both Rosie.
pub fn without_ending(word: Str) -> Str {
  (stem, ending) = unicode.split_suffix_where(word, c => not is_apostrophe(c))
  if stem.is_empty() or ending.lower_ascii() is not "s" | "ll" | "d" { return word }
  unicode.split_suffix_where(stem, is_apostrophe).0
}

// Two spellings have the same key if they differ only in capitals, accents or apostrophes. A hyphen
// counts as a space.
pub fn key(text: Str) -> Text {
  var plain = ""
  for c in unicode.nfd(unicode.fold_full(text)).chars {
    if is_accent(c) or is_apostrophe(c) { continue }
    plain.push_char(if is_spelled(c) { c } else { ' ' })
  }

  plain.words().list().join(" ")
}

pub fn with_capital(word: Str) -> Text {
  first = word.chars.first() else return ""
  "{unicode.title_char(first)}{word[first.utf8_size()..]}"
}

// "An R" and "a B" go by the sound of the letter's name.
pub fn an_initial(word: Str) -> Text {
  initial = with_capital(unicode.first_graphemes(word, 1))
  if starts_with_any(initial, "aefhilmnorsx") { "an {initial}" } else { "a {initial}" }
}

pub fn with_article(noun: Str) -> Text {
  if starts_with_any(noun, "aeiou") { "an {noun}" } else { "a {noun}" }
}

fn starts_with_any(word: Str, letters: Str) -> Bool {
  key(word).get(0) is some(first) and letters.bytes.has(first)
}

fn is_spelled(c: Char) -> Bool {
  (unicode.is_letter(c) or c.is_digit() or is_accent(c)) and not is_apostrophe(c)
}

// Some keyboards send an accent as a character of its own, after its letter.
fn is_accent(c: Char) -> Bool { unicode.category(c) is :nonspacing_mark | :spacing_mark }

fn is_joiner(c: Char) -> Bool { c == '-' or is_apostrophe(c) }

fn is_gap(c: Char) -> Bool { c is ' ' | '\t' | '\u{a0}' }
