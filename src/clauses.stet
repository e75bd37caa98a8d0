// Breaks a typed line into clauses of plain words, so that "No, I DON'T!" is "no" and "i dont".
import unicode

// `pause` is the punctuation that ends it. There's none before a "but", or at the end of the line.
pub data Clause { words: List<Text>, pause: Char? = none }

// A clause ends at punctuation, and before "but".
pub fn split(line: Str) -> List<Clause> {
  var clauses = List<Clause>()

  // Without its apostrophe, "I'll" would be an illness, and "we're" would be in the past.
  lower =
    with_plain_apostrophes(unicode.lower(line)).replace("i'll", "i will").replace("we're", "we are")
  var plain = lower.replace("'", "").replace(" - ", ",").replace("...", "…")

  // This "but" starts no clause.
  for verb in ["im", "am", "are"] { plain = plain.replace("{verb} anything but ", "{verb} not ") }
  pauses = plain.char_list().filter(is_pause)
  for at, piece in unicode.split_where(plain, is_pause) {
    var words = List<Text>()
    for word in unicode.split_where(piece, c => not unicode.is_letter(c) and not c.is_digit()) {
      if word == "but" { clauses.push(Clause { words: replace(edit words, []) }) }
      if not word.is_empty() { words.push(word) }
    }

    clauses.push(Clause { words, pause: pauses.get(at) })
  }

  clauses.filter(clause => not clause.words.is_empty())
}

// Keyboards have several apostrophes. In "don;t" and "don t", any other key stands for one too.
fn with_plain_apostrophes(lower: Str) -> Text {
  chars = lower.char_list()
  var plain = ""
  for at, c in chars {
    is_slip = (chars.get(at - 1), chars.get(at + 1)) is ('n', 't')
      and not unicode.is_letter(c)
      and not unicode.is_letter(chars.get(at + 2) else ' ')
    plain.push_char(if is_slip or c is '’' | '‘' | '`' | '´' | 'ʼ' | '′' | '＇' { '\'' } else { c })
  }

  plain
}

fn is_pause(c: Char) -> Bool {
  c is ',' | '.' | ';' | ':' | '!' | '?' | '(' | ')' | '—' | '…'
}

// How many of the first words make up the longest of the phrases, or 0 if they start with none. The
// phrases are separated by commas.
pub fn longest_match(words: [Text], phrases: Str) -> Size {
  // Most words are in no list, and this finds that out much sooner than the loop does.
  if words.is_empty() or not phrases.contains(words[0]) { return 0 }

  var longest: Size = 0
  for phrase in phrases.split(',') {
    var size: Size = 0, is_match = true
    for wanted in phrase.words() {
      is_match = size < words.size and words[size] == wanted
      if not is_match { break }
      size += 1
    }

    if is_match { longest = max(longest, size) }
  }

  longest
}

// The position of the first word that starts one of the phrases.
pub fn find(words: [Text], phrases: Str) -> Size? {
  for at in 0..words.size {
    if longest_match(words[at..], phrases) > 0 { return at }
  }

  none
}

pub fn contains(words: [Text], phrases: Str) -> Bool { find(words, phrases) is not none }
