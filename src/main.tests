// These tests run the real main on a simulated machine, and are about how a ride starts and ends.
// play/ has a file for each of the other rules, and the helpers are in play/riding.tests.
import server/scenarios { becomes_true, run_command, start_command }
import ./play/riding { Ride, Typing, engine }

pub fn with_cab(scene: fn()) { scenarios.run(main, autostart: false, scene) }

test "a ride passes every light" with scenarios {
  with_cab(() => {
    output = Ride.from_input("home\n" + each("yes\n", "maybe\n", "no\n").repeat(16)).output
    expect output.contains("Light 16 of 16: the last light")
    expect output.contains("The last light turns green.")
  })
}

test "each remark is shown before he waits for its answer" with scenarios {
  with_cab(() => {
    process = start_command("")
    expect becomes_true(1s, () => process.stdout().contains("Who's getting in?"))
    process.type_text("1\n")
    expect becomes_true(1s, () => process.stdout().contains("Where to"))
    process.type_text("home\n")
    expect becomes_true(1s, () => process.stdout().contains("Light 1 of"))
    process.type_text("Quit!\n")
    expect process.wait_for_exit(1s) == 0
  })
}

test "the program takes no arguments" with scenarios {
  with_cab(() => {
    expect run_command("--help").stdout.contains("taxi ride")
    expect run_command("--fast").exit_code == 2
  })
}

test "there's a fortune and then an account, however early I get out" with scenarios {
  with_cab(() => {
    ride =
      Ride.from_input(each("", "quit\n", "home\nyes\nlet me out\n", "home\n" + "no\n".repeat(16)))
    expect ride.curb.contains("think of me.") and ride.receipt.contains("-- The total")
  })
}

test "there's a fortune and then an account, whatever I type" (lines: List<Text>) with scenarios {
  with_cab(() => {
    result = run_command("", input: "1\n" + lines.map(line => "{line}\nno, {line}\n").join(""))
    expect result.exit_code == 0 and result.stderr == ""
    expect result.stdout.cut_text("\n-- The curb").1 is some(rest)
      and rest.contains("\n-- The total")
  })
}

fn from_rank_to_total(output: Str) -> Str {
  (_, some(ride)) = output.cut_text("-- The taxi rank") else panic("no ride")
  ride.cut_text(" -- Your card").0
}

test "the same words get the same ride, whoever I'm playing" (typing: Typing) with scenarios {
  with_cab(() => {
    input = "home\n" + typing.map(typed => "{typed.line}\n").join("")
    myself = Ride.from_input(input).output
    invented = Ride.from_input(input, role: "2").output
    dealt = Ride.from_input(input, role: "3").output
    expect from_rank_to_total(invented) == from_rank_to_total(myself)
    expect from_rank_to_total(dealt) == from_rank_to_total(myself)
    expect dealt.contains("Here's your card") and dealt.contains("-- Your card")
    expect not myself.contains("our card") and not invented.contains("our card")
  })
}

test "the menu asks again, and can be left" with scenarios {
  with_cab(() => {
    expect Ride.from_input("2\n", role: "7").output.contains("Type 1, 2 or 3. Picture them")
    expect Ride.from_input("", role: "quit").output
      .contains("0 guesses: 0 hits, 0 misses, 0 maybes.")
  })
}

test "each way to get out ends the ride, with the guess unanswered" with scenarios {
  with_cab(() => {
    ride = Ride("Home", [(1, "yes"), (2, each("q", "EXIT", "Stop.", "pull over!"))])
    expect ride.curb.contains("think of me.")
    expect ride.receipt.contains("2 guesses: 1 hit, 0 misses, 0 maybes, 1 unanswered.")
  })
}

test "a longer line isn't a way to get out" with scenarios {
  with_cab(() => {
    expect Ride("Home", [(1, "yes"), (2, "stop here\nmaybe")]).lights_with(engine) == [2]
  })
}

test "an empty line at the menu is a 1, and a line may end in CR LF" with scenarios {
  with_cab(() => {
    input = "My daughter Rosie\nmaybe\nmaybe\npardon\nyes\n" + "maybe\n".repeat(13)
    usual = run_command("", input: "1\n{input}")
    expect usual.stdout.contains("16 guesses: 1 hit, 0 misses, 15 maybes.")
    expect run_command("", input: "\n{input}") == usual
    expect run_command("", input: "1\n{input}".replace("\n", "\r\n")) == usual
  })
}
