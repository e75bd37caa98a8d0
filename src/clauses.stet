// Breaks a typed line into clauses of plain words, so that "No, I DON'T!" is "no" and "i dont".
import unicode

// `starts` says where each word is in the typed line, in bytes. `pause` is the punctuation that
// ends the clause. There's none before a "but", or at the end of the line.
pub data Clause { words: List<Text> = [], starts: List<Size> = [], pause: Char? = none }

// A clause ends at punctuation, and before "but".
pub fn split(line: Str) -> List<Clause> {
  offsets = unicode.char_indices(line).map(pair => pair.0)
  plain = simplified(line)
  chars = plain.char_list()
  var clauses = List<Clause>(), clause = Clause {}, at: Size = 0
  for typed in unicode.split_where(plain, c => not is_in_a_word(c)) {
    opening_quotes = typed.skip(0, "'")
    for word in without_apostrophes(typed).words() {
      if word == "but" { clauses.push(replace(edit clause, Clause {})) }
      clause.words.push(word)
      clause.starts.push(offsets[at + opening_quotes])
    }

    at += typed.char_count()
    if chars.get(at) is some(next) and is_pause(next) {
      clause.pause = next
      clauses.push(replace(edit clause, Clause {}))
    }

    at += 1
  }

  clauses.push(clause)
  clauses.retain(kept => not kept.words.is_empty())
  clauses
}

// This has one character for each of the line's, so that a word can be traced back to its place.
fn simplified(line: Str) -> Text {
  lower = with_plain_apostrophes(unicode.lower_simple(line))
  var plain = lower.replace(" - ", ",  ").replace("...", "…  ")

  // This "but" starts no clause.
  for verb in ["i'm", "im", "am", "are", "we're"] {
    plain = plain.replace("{verb} anything but ", "{verb} not          ")
  }

  plain
}

// Without its apostrophe, "I'll" would be an illness, and "we're" would be in the past.
fn without_apostrophes(word: Str) -> Text {
  word.replace("i'll", "i will").replace("we're", "we are").replace("'", "")
}

// Keyboards have several apostrophes. In "don;t" and "don t", any other key stands for one too.
fn with_plain_apostrophes(lower: Str) -> Text {
  chars = lower.char_list()
  var plain = ""
  for at, c in chars {
    is_slip = (chars.get(at - 1), chars.get(at + 1)) is ('n', 't')
      and not unicode.is_letter(c)
      and not unicode.is_letter(chars.get(at + 2) else ' ')
    plain.push_char(if is_slip or is_apostrophe(c) { '\'' } else { c })
  }

  plain
}

pub fn is_apostrophe(c: Char) -> Bool { c is '\'' | '’' | '‘' | '`' | '´' | 'ʼ' | '′' | '＇' }

fn is_in_a_word(c: Char) -> Bool { unicode.is_letter(c) or c.is_digit() or c == '\'' }

fn is_pause(c: Char) -> Bool {
  c is ',' | '.' | ';' | ':' | '!' | '?' | '(' | ')' | '—' | '…'
}

// How many of the first words make up the longest of the phrases, or 0 if they start with none. The
// phrases are separated by commas.
pub fn longest_match(words: [Text], phrases: Str) -> Size {
  // Most words are in no list, and this finds that out much sooner than the loop does.
  if words.is_empty() or not phrases.contains(words[0]) { return 0 }

  var longest: Size = 0
  for phrase in phrases.split(',') {
    var size: Size = 0, is_match = true
    for wanted in phrase.words() {
      is_match = size < words.size and words[size] == wanted
      if not is_match { break }
      size += 1
    }

    if is_match { longest = max(longest, size) }
  }

  longest
}

// The position of the first word that starts one of the phrases.
pub fn find(words: [Text], phrases: Str) -> Size? {
  for at in 0..words.size {
    if longest_match(words[at..], phrases) > 0 { return at }
  }

  none
}

pub fn contains(words: [Text], phrases: Str) -> Bool { find(words, phrases) is not none }
