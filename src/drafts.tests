import ./lives

test heard {
  "I have a dog. Well, I don't have a dog." => "-dog"
}

test "if one line says both that I have somebody and that I haven't, he can assert neither" {
  for (things, lack) in [
    ("a wife, a husband, a girlfriend, a new partner", lives.Fact.single),
    ("kids, a son, a baby, two teenagers, a grandchild", :childless),
  ] {
    for thing in things.split(',') {
      for line in ["I have {thing}. I don't have {thing}", "I don't have {thing}. I have {thing}"] {
        expect (line, rules_out(line, :fact(lack))) == (line, true)
        expect in_line("I have {thing}").hints is [had] and rules_out(line, had)
      }
    }
  }
}
