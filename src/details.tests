import ./lives

// For the tests of other modules.
pub fn name(detail: Detail) -> Text {
  match detail {
    :opener(opener) => opener.name
    :probe(probe) => probe.name
    :fact(fact) => fact.name
    :particular(particular) => particular.name
    :personal(personal) => personal.typed
  }
}

test "the probes can tell any two facts of a facet apart" {
  for first in Fact.all {
    for second in first.facet.facts() {
      is_told_apart = Probe.all.any(probe => probe.facts.has(first) != probe.facts.has(second))
      expect is_told_apart == (first != second)
    }
  }
}

test "no life fits both a detail and its opposite" {
  for detail in all {
    opposite = detail.opposite() else continue
    expect not lives.all.any(
      life => life.has_any(detail.needs()) and life.has_any(opposite.needs())
    )
  }
}

test "whoever a detail is about is a person, and no person is a concern" {
  for detail in all {
    expect detail.is_person() == (detail.person() == detail)
    if detail.person() is some(person) { expect person.is_person() and not person.is_concern() }
  }
}
