// The closing account, in which the driver owns up to how it was done.
import printf
import ./conversation { Answer, Conversation, Guess, Turn }
import ./fortune { Fortune }
import ./page
import ./score { Entry }
import ./script
import ./workings { Workings }

const confession = """
  There's no gift. I never knew a thing about you that you didn't say in this cab. When I fish, I
  pick whatever will tell me most, which is usually near a coin toss: a no is as good to me as a
  yes. Here's every guess I made, and how it really went.
  """

const farewell = """
  So you did the telling, and I did the driving. Anybody who charges you more than the fare for this
  is doing the same. Mind the puddle.
  """

// Returns the text to print, a paragraph at a time.
pub fn write(talk: Conversation, told: Fortune) -> List<Text> {
  // After the confession there's an entry for each light, in order, and no more.
  claim result.size == talk.turns.size + 6
  claim every light in 1..talk.turns.size { lists(result[light + 1], light, talk.turns[light]) }
  claim result[talk.turns.size + 3].bytes == tally(talk.turns[1..])

  workings = Workings.new(talk)
  var text: List<Text> = [page.heading("The receipt"), page.speech(confession)]
  for at, entry in score.entries(talk) {
    invariant every light in 1..at + 1 { lists(text[light + 1], light, talk.turns[light]) }

    text.push(entry_text(talk, entry, workings))
  }

  text.push(fortune_text(told, workings, talk.turns.size))
  text.push(page.heading("The total"))
  text.push(totals_text(talk))
  text.push(page.speech(workings.of_ride()))
  text.push(page.speech(farewell))
  text
}

fn entry_text(talk: Conversation, entry: Entry, workings: Workings) -> Text {
  proved require entry.light < talk.turns.size and talk.turns[entry.light].guess == entry.guess
  proved require entry.verdict.label.bytes == verdict(talk.turns[entry.light].reply.answer)
  claim lists(result, entry.light, talk.turns[entry.light])

  said = script.for_detail(entry.guess.detail)
  words = printf.replace_control_chars(talk.turns[entry.light].reply.words)
  var how: List<Text> = [workings.of_guess(entry.guess, entry.light)]
  if entry.verdict is :miss { how.push(said.dodge.confession) }
  if entry.verdict is :maybe { how.push("I was careful not to call it a miss.") }
  if workings.of_reply(entry.light) is some(learned) { how.push(learned) }

  var text = "\nLight {entry.light}: {entry.verdict.label}\n{page.hanging("  Me:  ", said.line)}\n"
  if not words.is_empty() { text.add("{page.hanging("  You: ", words)}\n") }
  text + page.hanging("  How: ", how.join(" "))
}

fn fortune_text(told: Fortune, workings: Workings, curb: Size) -> Text {
  var notes = told.facts.map(fact => "I bet that {fact.label}. {workings.of_fact(fact, curb)}")
  if told.confirmed is some(confirmed) {
    echo = Guess { detail: :personal(confirmed.personal), method: :echo(confirmed.source) }
    notes.push("The personal touch? {workings.of_guess(echo, curb)}")
  }

  notes.push("I can't see the future. Everybody gets the pocket, since everybody has pockets.")
  if told.parting_shot is some(guess) {
    notes.push("That one more thing? {workings.of_guess(guess, curb)}")
  }

  "\nThe fortune (not scored, since you didn't answer it)\n"
    + notes.map(note => page.hanging("  - ", note)).join("\n")
}

fn totals_text(talk: Conversation) -> Text {
  claim result.bytes == tally(talk.turns[1..])

  totals = score.totals(talk)
  var parts: List<Text> = [
    totals.hits.with_noun("hit", "hits"),
    totals.misses.with_noun("miss", "misses"),
    totals.maybes.with_noun("maybe", "maybes"),
  ]
  if totals.unanswered > 0 { parts.push("{totals.unanswered} unanswered") }
  "{totals.guesses.with_noun("guess", "guesses")}: {parts.join(", ")}."
}

// Whether a paragraph starts with this turn's light, its verdict, his guess and my words. This and
// `tally` go from the record to the text without the score, so as to check that too.
spec fn lists(paragraph: Str, light: Int, turn: Turn) -> Bool {
  opaque

  guess = turn.guess else return false
  words = printf.replace_control_chars(turn.reply.words)
  his = page.hanging("  Me:  ", script.for_detail(guess.detail).line).bytes + "\n"
  mine = if words.is_empty() { "".bytes } else { page.hanging("  You: ", words).bytes + "\n" }
  (
    "\nLight " + signed_decimal(light) + ": " + verdict(turn.reply.answer) + "\n" + his + mine
  ).is_prefix_of(paragraph.bytes)
}

spec fn verdict(answer: Answer?) -> [u8] {
  match answer {
    :agree => "HIT"
    :doubt => "MAYBE"
    :deny => "MISS"
    none => "NO ANSWER"
  }
}

spec fn tally(turns: [Turn]) -> [u8] {
  unanswered = turns.count(turn => turn.reply.answer is none)
  counted(turns.size, "guess", "guesses")
    + ": "
    + counted(turns.count(turn => turn.reply.answer is :agree), "hit", "hits")
    + ", "
    + counted(turns.count(turn => turn.reply.answer is :deny), "miss", "misses")
    + ", "
    + counted(turns.count(turn => turn.reply.answer is :doubt), "maybe", "maybes")
    + if unanswered > 0 { ", " + signed_decimal(unanswered) + " unanswered." } else { ".".bytes }
}

spec fn counted(count: Int, one: [u8], many: [u8]) -> [u8] {
  decimal_with_commas(count) + " " + if count == 1 { one } else { many }
}
