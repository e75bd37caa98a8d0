// The closing account, in which the driver owns up to how it was done.
import printf
import ./conversation { Conversation }
import ./fortune { Fortune }
import ./page
import ./score { Entry, Totals }
import ./script
import ./workings { Workings }

const confession = """
  There's no gift. I never knew a thing about you that you didn't say in this cab. When I fish, I
  pick whatever will tell me most, which is usually near a coin toss: a no is as good to me as a
  yes. Here's every guess I made, and how it really went.
  """

const farewell = """
  So you did the telling, and I did the driving. Anybody who charges you more than the fare for this
  is doing the same. Mind the puddle.
  """

// Returns the text to print, a paragraph at a time.
pub fn write(talk: Conversation, told: Fortune) -> List<Text> {
  workings = Workings.new(talk)
  var text: List<Text> = [page.heading("The receipt"), page.speech(confession)]
  for entry in score.entries(talk) { text.append(entry_text(talk, entry, workings)) }
  text.append(fortune_text(told, workings, talk.turns.size))
  text.push(page.heading("The total"))
  text.push(page.paragraph(totals_text(score.totals(talk))))
  text.push(page.speech(workings.of_ride()))
  text.push(page.speech(farewell))
  text
}

fn entry_text(talk: Conversation, entry: Entry, workings: Workings) -> List<Text> {
  said = script.for_detail(entry.guess.detail)
  words = printf.replace_control_chars(talk.turns[entry.light].reply.words)
  var how: List<Text> = [workings.of_guess(entry.guess, entry.light)]
  if entry.verdict is :miss { how.push(said.dodge.confession) }
  if entry.verdict is :maybe { how.push("I talked as if you'd said yes.") }
  if workings.of_reply(entry.light) is some(learned) { how.push(learned) }

  var text: List<Text> = ["\nLight {entry.light}: {entry.verdict.label}"]
  text.push(page.hanging("  Me:  ", said.line))
  if not words.is_empty() { text.push(page.hanging("  You: ", words)) }
  text.push(page.hanging("  How: ", how.join(" ")))
  text
}

fn fortune_text(told: Fortune, workings: Workings, curb: Size) -> List<Text> {
  var notes = told.facts.map(fact => "I bet that {fact.label}. {workings.of_fact(fact, curb)}")
  notes.push("I can't see the future. Everybody gets the pocket, since everybody has pockets.")
  if told.parting_shot is some(guess) {
    notes.push("That one more thing? {workings.of_guess(guess, curb)}")
  }

  var text: List<Text> = ["\nThe fortune (not scored, since you didn't answer it)"]
  text + notes.map(note => page.hanging("  - ", note))
}

fn totals_text(totals: Totals) -> Text {
  var parts: List<Text> = [
    totals.hits.with_noun("hit", "hits"),
    totals.misses.with_noun("miss", "misses"),
    totals.maybes.with_noun("maybe", "maybes"),
  ]
  if totals.unanswered > 0 { parts.push("{totals.unanswered} unanswered") }
  "{totals.guesses.with_noun("guess", "guesses")}: {parts.join(", ")}."
}
