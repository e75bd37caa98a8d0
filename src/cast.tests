// The lines are separated by slashes. What a dead name was to me is put in brackets.
fn dead_after(lines: Str, guessed: Detail?) -> Text {
  var cast = Cast.new(), dead = Dead {}
  for line in lines.split('/') { dead.add(cast.hear(line, mentions.in_line(line), guessed)) }
  (
    dead.people.map(details.name) + dead.relations.map(relation => "({details.name(relation)})")
  ).join(" ")
}

fn who_died(lines: Str) -> Text { dead_after(lines, :opener(:wary)) }

test who_died {
  "He died"                                       => ""
  "my dog / yes / maybe / He died"                => "dog"
  "my dog / my cat and my sister / She died"      => "cat sister"
  "my dog / my cat / He died / the funeral was today" => "cat"
  "my dog / my dad died"                          => "father"
  "my dog / I used to have a cat but she died"    => "cat"
  "my dog / nobody died"                          => ""
  "my dog / he isn't dead"                        => ""
  "my dog / my phone died"                        => ""
  "my dog / I'm a widow"                          => "marriage"
  "my dog / my sister is a widow"                 => "sister"
  "my dog / thanks boss / He died"                => "dog boss"
  "my dog / I have no kids / He died"             => "dog parent"
  "my sister / She died when she was a baby"      => "sister small_children"
  "my sister / She died a couple of years ago"    => "sister"
  "I'm married / He died"                         => "marriage"
  "my husband Bill / my dog / bill died"          => "(husband)"
  "my husband Bill / my dog / ask Bill / He died" => "(husband)"
  "Bill died / my husband Bill"                   => "(husband)"

  // README.md gives these as the rule's limits.
  "my dog / my uncle died"                        => "dog"
  "my husband / He died walking the dog"          => "dog"
}

test "a remark that only takes a partner or a child for granted has somebody in it too" {
  expect dead_after("my dog / he died", :probe(:side_of_bed)) == "coupled"
  expect dead_after("my dog / he died", :probe(:full_house)) == "parent"
  expect dead_after("my dog / he died", :fact(:grief)) == "dog"
  expect dead_after("my dog / he died", :personal(Personal.new(:town, "Leeds"))) == "dog"
}
