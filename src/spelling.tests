test first_word {
  "Zoë is waiting"  => "Zoë"
  "Rene\u{301}e, I" => "Rene\u{301}e"
  "Mary-Jane's cat" => "Mary-Jane's"
  "Rex--he bit me"  => "Rex"
  "Rex' he said"    => "Rex"
  "Rex\u{1b}[2J"    => "Rex"
  "-Rex"            => ""
}

test is_capitalized {
  "Rosie"        => true
  "McDonald"     => true
  "Émile"        => true
  "E\u{301}mile" => true
  "Jan"          => true
  "rosie"        => false
  "ROSIE"        => false
  "I"            => false
  "I'm"          => false
  "Tuesday"      => false
  "Sundays"      => false
  "April's"      => false
}

fn capitalized_runs(text: Str) -> Text { runs(text, is_capitalized).join("|") }

test capitalized_runs {
  "New York originally"  => "New|New York"
  "Salt Lake City Utah"  => "Salt|Salt Lake|Salt Lake City"
  "Leeds. Home, please"  => "Leeds"
  "Leeds, Yorkshire"     => "Leeds"
  "St. Albans"           => "St|St. Albans"
  "Stoke-on-Trent I was" => "Stoke-on-Trent"
  "the Bronx"            => ""
}

test without_ending {
  "Rosie’s"  => "Rosie"
  "Rosie'll" => "Rosie"
  "James"    => "James"
  "De'Andre" => "De'Andre"
}

test key {
  "ZOË"            => "zoe"
  "Zoe\u{308}"     => "zoe"
  "St.  John's"    => "st johns"
  "Stoke-on-Trent" => "stoke on trent"
}

expect ["dog ", "called \"", "is '"].all(leads_straight_on)
expect not ["wife-", "wife & ", "sons' "].any(leads_straight_on)
expect ["rex", "rex, he", "rex - he"].all(stops_after_a_word) and not stops_after_a_word("rex and")
expect ["Mary-", "Rene\u{301}"].all(ends_inside_a_word)
expect not ["", "'", "not ", "not '", "not--"].any(ends_inside_a_word)
expect words("'Mary-Jane's dog--Rex!").join("|") == "Mary-Jane's|dog|Rex"
