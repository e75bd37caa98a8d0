import ./details

test "he never uses the same line or the same excuse for two details" {
  scripts = details.all.map(detail => for_detail(detail))
  expect Set.of(scripts.map(script => "{script.line}")).size == scripts.size
  expect Set.of(scripts.map(script => "{script.recovery}")).size == scripts.size
}
