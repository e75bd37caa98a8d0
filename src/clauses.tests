fn shown(line: Str) -> Text { split(line).map(clause => clause.words.join(" ")).join("|") }

test shown {
  "No, I DON'T!"              => "no|i dont"
  "I’m not... well - sort-of" => "im not|well|sort of"
  "no but my SŒUR is"         => "no|but my sœur is"
  " ?! "                      => ""
}

expect longest_match(["no", "idea", "mate"], "no, no idea, no idea at all") == 2
expect longest_match(["nobody"], "no") == 0
expect longest_match([], "no") == 0
