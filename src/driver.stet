// How the driver chooses what to say next. He's given the conversation and nothing else.
import ./conversation { Conversation, Guess, was_denied }
import ./details { Detail, Opener, Probe }
import ./lives { Facet, Fact }
import ./odds { Odds }

// He makes one guess at each traffic light.
pub const lights = 16
const opening_lights = 2

// He stops fishing and names facts outright at the end, and once on the way if he's confident.
const closing_lights = 3
const showpiece_light = 9
const showpiece_chance = 0.75
const least_chance = 0.3

// A hint has to wait this many lights, so that the passenger has forgotten giving it.
const lights_to_forget = 3

// Returns none when the ride is over, or if the passenger has left him nothing to say.
pub fn next_guess(talk: Conversation) -> Guess? uses nothing {
  claim if result is some(guess) { not was_denied(talk.turns, guess.detail) }
  claim if result is some(guess) { not talk.has_guessed(guess.detail) }
  claim if result is some(guess) and guess.method is :echo(source) {
    source + lights_to_forget <= talk.turns.size
      and talk.turns[source].reply.hints.has(guess.detail)
  }

  claim if talk.turns.size > lights { result is none }

  // Whatever `was_denied` comes to mean, nobody who has said "no children" hears about their child.
  claim if talk.turns.any(turn => turn.reply.denials.has(:probe(:parent))) {
    result?.detail is not :particular(:daughter | :son)
      | :fact(:small_children | :teenagers | :grown_children)
  }

  light = talk.turns.size
  if light > lights { return none }
  if light <= opening_lights and stock_line(talk) is some(guess) { return guess }

  // Two echoes in a row would leave him too few lights to fish, until the fishing is over.
  is_closing = light > lights - closing_lights
  has_just_echoed = talk.turns.last()?.guess?.method is :echo(_)
  if (is_closing or not has_just_echoed) and saved_hint(talk, lights_to_forget) is some(guess) {
    return guess
  }

  odds = Odds.after(talk.turns)
  if light == showpiece_light and showpiece(talk, odds) is some(guess) { return guess }
  if is_closing and closing_deduction(talk, odds) is some(guess) { return guess }

  best_probe(talk, odds) else stock_line(talk)
}

fn may_say(talk: Conversation, detail: Detail) -> Bool {
  not talk.has_denied(detail) and not talk.has_guessed(detail)
}

// Where he starts in his stock depends on the greeting, so rides differ without any dice.
fn stock_line(talk: Conversation) -> Guess? {
  unused = Opener.all.filter(opener => may_say(talk, :opener(opener)))
  if unused.is_empty() { return none }
  greeting = try talk.turns.first()
  at = greeting.reply.words.bytes.sum(byte => Int(byte)) % unused.size
  Guess { detail: :opener(unused[at]), method: :stock }
}

fn best_probe(talk: Conversation, odds: Odds) -> Guess? {
  unused = Probe.all.filter(probe => may_say(talk, :probe(probe)))
  best = try unused.max_by(probe => odds.expected_bits(:probe(probe)))
  Guess { detail: :probe(best), method: :fishing }
}

// Returns an unused hint that's at least `age` lights old. A name for somebody or something makes a
// better revelation than a state of affairs does, so those go first, and then the oldest.
pub fn saved_hint(talk: Conversation, age: Size) -> Guess? {
  claim if result is some(guess) {
    may_say(talk, guess.detail)
      and guess.method is :echo(source)
      and source + age <= talk.turns.size
      and source < talk.turns.size
      and talk.turns[source].reply.hints.has(guess.detail)
  }

  var saved = List<Guess>()
  for source, turn in talk.turns {
    if source + age > talk.turns.size { break }
    for hint in turn.reply.hints {
      if may_say(talk, hint) { saved.push(Guess { detail: hint, method: :echo(source) }) }
    }
  }

  saved.min_by(guess => guess.detail is not :particular(_))
}

// To name a fact right after asking about its facet would show how it's done.
fn showpiece(talk: Conversation, odds: Odds) -> Guess? {
  just_asked = (try talk.turns.last()?.guess).detail.needs().map(fact => fact.facet)
  fact = try deductions(talk, odds).first_where(fact => {
    odds.of(fact) >= showpiece_chance and not just_asked.has(fact.facet)
  })

  Guess { detail: :fact(fact), method: :deduction }
}

// He builds up to the surest one, to end on a hit.
fn closing_deduction(talk: Conversation, odds: Odds) -> Guess? {
  lights_left = lights + 1 - talk.turns.size
  ranked = deductions(talk, odds)
  fact = try ranked.first_items(lights_left).last()
  Guess { detail: :fact(fact), method: :deduction }
}

// The best new guess for each facet that the passenger hasn't settled outright, surest first.
fn deductions(talk: Conversation, odds: Odds) -> List<Fact> {
  claim every fact in result { may_say(talk, :fact(fact)) }

  var best = List<Fact>()
  for facet in Facet.all {
    if facet.facts().any(fact => talk.has_admitted(:fact(fact))) { continue }
    unused = facet.facts().filter(fact => may_say(talk, :fact(fact)))
    fact = unused.max_by(fact => odds.of(fact)) else continue
    if odds.of(fact) >= least_chance { best.push(fact) }
  }

  best.sorted_by(fact => -odds.of(fact))
}
