test "every combination of facts is a life, once" {
  expect all.size == 7 * 5 * 4 * 4 * 6
  expect Set.of(all.map(life => life.facts.map(fact => fact.name).join(" "))).size == all.size
}

test "a life has one fact from each facet, and none is impossible" {
  for life in all {
    expect Facet.all.all(facet => facet.facts().count(fact => life.has(fact)) == 1)
    expect life.commonness() > 0.0
  }
}

expect Facet.all.all(facet => facet.facts().sum(fact => fact.share) == 100)

test "a retired passenger's children are likelier to be grown than small" {
  grown = Life { facts: [:retired, :settled, :grown_children, :rooted, :money] }
  expect grown.commonness() > 10.0 * grown.having(:small_children).commonness()
}
