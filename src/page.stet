// Lays text out in whole lines that fit an 80-column terminal.
import unicode
import unicode/wrapping

const width = 78

// Wraps the text after the label, and lines the later rows up under the first. The text's own line
// breaks count as spaces.
pub fn hanging(label: Str, text: Str) -> Text {
  margin = unicode.display_width(label)
  flowing = text.words().list().join(" ")
  rows = wrapping.at_spaces(flowing, F64(width - margin), word => F64(unicode.display_width(word)))
  label + rows.join("\n" + " ".repeat(margin))
}

pub fn paragraph(text: Str) -> Text { hanging("", text) }

pub fn speech(text: Str) -> Text { hanging("Cabbie: ", text) }

pub fn heading(title: Str) -> Text { "\n" + "-- {title} ".pad_end(width, '-') }

expect speech("word ".repeat(15)) == "Cabbie:" + " word".repeat(14) + "\n        word"
