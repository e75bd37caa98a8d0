import ./wording

test "what he says to every passenger doesn't assert anything" {
  for speech in [boast, asking_again] { wording.expect_to_assert_nothing(speech) }
}
