// Who the player is playing. The driver is told none of this.
import random
import ./conversation { Conversation }
import ./lives { Facet, Fact, Life }
import ./odds { Odds }
import ./page
import ./passenger { Passenger }

const menu = """

  Who's getting in? Type a number.
    1  You, as yourself
    2  A character that you invent
    3  A character that's dealt to you
  """

const advice = """
  Picture them: their work, their love life, their children if any, where they live and what's on
  their mind. Keep it in your head, and answer as they would.
  """

// Returns the life on the player's card, if they asked to be dealt one.
pub fn choose(edit passenger: Passenger) -> Life? {
  Console.print(menu)
  while passenger.next_line() is some(line) {
    match line {
      "1" | "" => break
      "2" => {
        Console.print(page.paragraph(advice))
        break
      }
      "3" => {
        life = deal()
        Console.print("Here's your card. The driver can't see it.")
        for fact in life.facts { Console.print("  - {fact.label}") }
        return life
      }
      else => Console.print("Type 1, 2 or 3.")
    }
  }

  none
}

fn deal() -> Life {
  var rng = random.new(Random.bytes(8).load_le64(0))
  at = rng.weighted(lives.all.map(life => life.commonness())) else panic("every life has a weight")
  lives.all[at]
}

// Sets the card beside what the driver believed at the curb. Returns the lines to print.
pub fn compare(card: Life, talk: Conversation) -> List<Text> {
  odds = Odds.after(talk.turns)
  var lines: List<Text> = [page.heading("Your card, which he never saw")], right = 0
  for fact in card.facts {
    favorite = favorite_in(fact.facet, talk, odds)
    if favorite == fact { right += 1 }
    outcome = match favorite {
      some(other) if other != fact => "he had \"{other.label}\""
      some(_) => "he had it"
      none => "you'd ruled out everything"
    }

    lines.push(page.hanging("  - ", "{fact.label}: {outcome}"))
  }

  lines.push("His favorite was right for {right} of {card.facts.size}.")
  lines
}

fn favorite_in(facet: Facet, talk: Conversation, odds: Odds) -> Fact? {
  claim if result is some(fact) { not talk.has_denied(:fact(fact)) }

  facet.facts().filter(fact => not talk.has_denied(:fact(fact))).max_by(fact => odds.of(fact))
}
