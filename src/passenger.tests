import system { FakeStdin }

test "a read that fails part way through the ride is a way out, for good"
    with Stdin = FakeStdin.new("home\n") {
  var passenger = Passenger.new()
  expect passenger.next_line() == "home"

  Stdin.read_into.answer_next(:failed(each(:other, :is_folder, :denied)))
  Stdin.after(1s, "yes\n")
  expect passenger.next_line() is none and passenger.has_left
  expect passenger.next_line() is none
  expect Log.line.calls.size == 1
}
