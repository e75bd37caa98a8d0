// The hints and denials of a line while he's still working them out. `in_line` gives the order of
// these steps, and the reasons for it.
part of mentions

// `readings` has an entry for each statement.
data Draft { readings: List<Reading>, hints: List<Detail>, denials: List<Detail> }

fn Draft.new(take readings: List<Reading>) -> Draft {
  var hints = List<Detail>(), denials = List<Detail>()
  for reading in readings {
    for hint in reading.hints { hints.push_unique(hint) }
    for denied in reading.denials { denials.push_unique(denied) }
  }

  Draft { readings, hints, denials }
}

// The hints, and what would be a hint if he were sure that it was mine.
fn Draft.possible_hints(self) -> List<Detail> {
  var possible = @hints
  for reading in @readings {
    for doubted in reading.doubted { possible.push_unique(doubted) }
  }

  possible
}

// A personal detail moves his odds only by hinting at its person or at a job.
fn Draft.add_hints_from(edit self, personal: [Personal]) {
  for given in personal {
    hint = given.plain() else continue
    if given.kind is :trade or not @denials.has(hint) { @hints.push_unique(hint) }
  }
}

// What was only named as dead, disowned, given up or struck out was no hint after all.
fn Draft.drop_what_is_gone(edit self, statements: [Statement], roster: Roster, outright: [Detail]) {
  if roster.has_a_death {
    @hints.retain(hint => not roster.people.any(person => hint.person() == person))
  } else {
    @withdraw(disowned(statements, @possible_hints(), outright))
  }

  @withdraw(given_up(statements) + struck_out(statements))
}

fn Draft.withdraw(edit self, gone: [Detail]) {
  @hints.retain(hint => not gone.has(hint))
  for detail in gone { @denials.push_unique(detail) }
}

// The denial goes in the statement's own reading too, since that's where he looks for a plain one.
fn Draft.end_marriages(edit self, statements: [Statement], roster: Roster) {
  ruled_out = @denials + roster.dead()
  for at, statement in statements {
    if statement.cues.any(cue => statement.ends_a_marriage(cue, ruled_out)) {
      @denials.push_unique(:probe(:side_of_bed))
      @readings[at].denials.push(:probe(:side_of_bed))
    }
  }
}

// A hint that's plainly denied is dropped, but what it ruled out stays denied, if I insisted on it
// or it gave me a partner or a child.
fn Draft.settle(edit self, plain: [Detail], insisted: [Detail]) {
  claim every hint in @hints { (old @hints).has(hint) and not plain.has(hint) }
  claim every denied in old @denials { @denials.has(denied) }
  claim every said in insisted {
    if said.rules_out() is some(other) { @hints.has(said) or @denials.has(other) }
  }

  ties = @hints.filter(hint => hint.tie() is :partner | :child)
  @hints.retain(hint => not plain.has(hint))
  for said in insisted + ties {
    if not @hints.has(said) and said.rules_out() is some(other) { @denials.push_unique(other) }
  }
}

fn Draft.sure_denials(self, plain: [Detail], standings: [Detail]) -> List<Detail> {
  claim every denied in result { @denials.has(denied) and plain.has(denied) }

  @denials.filter(denied => plain.has(denied) and not is_disputed(denied, @hints, standings))
}
