// The closing account, in which the driver owns up to how it was done.
import printf
import ./conversation { Conversation }
import ./page
import ./score { Entry, Totals }
import ./script

const confession = """
  There's no gift. I never knew a thing about you that you didn't say in this cab. Here's every
  guess I made, and how it really went.
  """

// Returns the text to print, a paragraph at a time.
pub fn write(talk: Conversation) -> List<Text> {
  var text: List<Text> = [page.heading("The receipt"), page.speech(confession)]
  for entry in score.entries(talk) { text.append(entry_text(talk, entry)) }
  text.push(page.heading("The total"))
  text.push(page.paragraph(totals_text(score.totals(talk))))
  text
}

fn entry_text(talk: Conversation, entry: Entry) -> List<Text> {
  said = script.for_detail(entry.guess.detail)
  words = talk.turns[entry.light].reply.words
  var text: List<Text> = [
    "\nLight {entry.light}: {entry.verdict.label}",
    page.hanging("  Me:  ", said.line),
  ]
  if not words.is_empty() {
    text.push(page.hanging("  You: ", printf.replace_control_chars(words)))
  }

  text
}

fn totals_text(totals: Totals) -> Text {
  var parts: List<Text> = [
    totals.hits.with_noun("hit", "hits"),
    totals.misses.with_noun("miss", "misses"),
    totals.maybes.with_noun("maybe", "maybes"),
  ]
  if totals.unanswered > 0 { parts.push("{totals.unanswered} unanswered") }
  "{totals.guesses.with_noun("guess", "guesses")}: {parts.join(", ")}."
}
