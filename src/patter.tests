import ./details
import ./wording

test "no reaction or excuse asserts anything of its own" {
  for detail in details.all + wording.personal_samples {
    wording.expect_to_assert_nothing(script.for_detail(detail).recovery)
  }

  for said in after_a_hit + after_a_doubt { wording.expect_to_assert_nothing(said) }
  wording.expect_to_assert_nothing(letting_it_drop)
}
