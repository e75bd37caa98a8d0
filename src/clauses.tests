fn shown(line: Str) -> Text { split(line).map(clause => clause.words.join(" ")).join("|") }

test shown {
  "No, I DON'T!"              => "no|i dont"
  "I’m not... well - sort-of" => "im not|well|sort of"
  "no but my SŒUR is"         => "no|but my sœur is"
  " ?! "                      => ""
}

expect longest_match(["no", "idea", "mate"], "no, no idea, no idea at all") == 2
expect longest_match(["nobody"], "no") == 0
expect longest_match([], "no") == 0

// The first character of each word, as it was typed.
fn initials(line: Str) -> Text {
  starts = split(line).flat_map(clause => clause.starts)
  starts.map(start => Text(unicode.first_graphemes(line[start..], 1))).join("")
}

test initials {
  "No, I DON'T!"                   => "NID"
  "I’m not... Well - sort-Of"      => "InWsO"
  "İzmir, Zoë but 'Rex'"           => "İZbR"
  "I'll say We're anything but Ok" => "IIsWWaO"
}

test "every word of any line is traced to where it was typed" (line: Text) {
  for clause in split(line) {
    expect clause.starts.size == clause.words.size and clause.starts.is_sorted()
    expect clause.starts.all(start => line.slice(start, line.size) is not none)
  }
}
