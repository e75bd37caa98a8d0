// How the driver chooses what to say next. He's given the conversation and nothing else.
import ./contradictions { contradicts, gives_what_was_denied }
import ./conversation { Conversation, Guess, was_denied }
import ./details { Detail, Opener, Probe }
import ./lives { Facet, Fact }
import ./odds { Odds }

// He makes one guess at each traffic light.
pub const lights = 16
const opening_lights = 2

// He stops fishing and names facts outright at the end, and once on the way if he's confident.
const closing_lights = 3
const showpiece_light = 9
const showpiece_chance = 0.75
const least_chance = 0.3

// A hint has to wait this many lights, so that the passenger has forgotten giving it.
const lights_to_forget = 3

// Returns none when the ride is over, or if the passenger has left him nothing to say.
pub fn next_guess(talk: Conversation) -> Guess? uses nothing {
  claim if result is some(guess) { not was_denied(talk.turns, guess.detail) }
  claim if result is some(guess) { not contradicts(talk.turns, guess.detail) }
  claim if result?.detail is :personal(given) { not gives_what_was_denied(talk.turns, given) }
  claim if result is some(guess) { not talk.has_guessed(guess.detail) }
  claim if result is some(guess) and guess.method is :echo(source) {
    source + lights_to_forget <= talk.turns.size
      and talk.turns[source].reply.gave_away(guess.detail)
  }

  claim if talk.turns.size > lights { result is none }

  // He only gives up early if he has no opener and no probe left.
  claim if result is none and talk.turns.size <= lights {
    (every opener: Opener { not is_unspent(talk, :opener(opener)) })
      and (every probe: Probe { not is_unspent(talk, :probe(probe)) })
  }

  // His first two remarks fit almost anyone.
  claim if talk.turns.size <= 2 and any opener: Opener { is_unspent(talk, :opener(opener)) } {
    result?.detail is :opener(_)
  }

  // The method that the account will own up to suits the remark.
  claim if result is some(guess) {
    match guess.method {
      :stock => guess.detail is :opener(_)
      :fishing => guess.detail is :probe(_)
      :deduction => guess.detail is :fact(_) and (talk.turns.size == 9 or talk.turns.size >= 14)
      :echo(_) => true
    }
  }

  // After the opening, he doesn't fall back on a stock line while he could fish.
  claim if result?.method is :stock and talk.turns.size > 2 {
    every probe: Probe { not is_unspent(talk, :probe(probe)) }
  }

  // When he fishes, no probe that he could have used would teach him more.
  claim if result is some(guess) and guess.method is :fishing {
    odds = Odds.after(talk.turns)
    every probe: Probe {
      if is_unspent(talk, :probe(probe)) {
        not (odds.expected_bits(:probe(probe)) > odds.expected_bits(guess.detail))
      }
    }
  }

  proof contradictions.are_denied(talk.turns)
  light = talk.turns.size
  if light > lights { return none }
  if light <= opening_lights and stock_line(talk) is some(guess) { return guess }

  // Two echoes in a row would leave him too few lights to fish, until the fishing is over.
  is_closing = light > lights - closing_lights
  has_just_echoed = talk.turns.last()?.guess?.method is :echo(_)
  if (is_closing or not has_just_echoed) and saved_hint(talk, lights_to_forget) is some(guess) {
    return guess
  }

  odds = Odds.after(talk.turns)
  if light == showpiece_light and showpiece(talk, odds) is some(guess) { return guess }
  if is_closing and closing_deduction(talk, odds) is some(guess) { return guess }

  best_probe(talk, odds) else stock_line(talk)
}

spec fn is_unspent(talk: Conversation, detail: Detail) -> Bool {
  not was_denied(talk.turns, detail) and every turn in talk.turns { not turn.guessed(detail) }
}

fn may_say(talk: Conversation, detail: Detail) -> Bool {
  claim result == is_unspent(talk, detail)

  not talk.has_denied(detail) and not talk.has_guessed(detail)
}

// Where he starts in his stock depends on the greeting, so rides differ without any dice.
fn stock_line(talk: Conversation) -> Guess? {
  claim if result is none {
    every opener: Opener { not is_unspent(talk, :opener(opener)) }
  }

  unused = Opener.all.filter(opener => may_say(talk, :opener(opener)))
  if unused.is_empty() { return none }
  greeting = try talk.turns.first()
  at = greeting.reply.words.bytes.sum(byte => Int(byte)) % unused.size
  Guess { detail: :opener(unused[at]), method: :stock }
}

fn best_probe(talk: Conversation, odds: Odds) -> Guess? {
  claim every probe: Probe {
    if is_unspent(talk, :probe(probe)) {
      result is some(guess)
        and not (odds.expected_bits(:probe(probe)) > odds.expected_bits(guess.detail))
    }
  }

  unused = Probe.all.filter(probe => may_say(talk, :probe(probe)))
  bits = unused.map(probe => odds.expected_bits(:probe(probe)))
  best = try bits.find_max_by(taught => taught)
  prove every at in 0..bits.size { not (bits[at] > bits[best]) }
  prove every at, probe in unused { identical(bits[at], odds.expected_bits(:probe(probe))) }
  Guess { detail: :probe(unused[best]), method: :fishing }
}

// Returns an unused hint that's at least `age` lights old. Personal details go first, and among
// hints of a kind, the oldest.
pub fn saved_hint(talk: Conversation, age: Size) -> Guess? {
  claim if result is some(guess) {
    may_say(talk, guess.detail)
      and guess.method is :echo(source)
      and source + age <= talk.turns.size
      and source < talk.turns.size
      and talk.turns[source].reply.gave_away(guess.detail)
  }

  // No other hint goes ahead of a personal detail, and nor does one from a later turn.
  claim every at, turn in talk.turns {
    if at + age <= talk.turns.size
        and any given in turn.reply.personal { is_unspent(talk, :personal(given)) } {
      result?.detail is :personal(_) and result?.method is :echo(source) and source <= at
    }
  }

  // He never falls back on the plain revelation of somebody that I've named, or of my trade.
  claim every turn in talk.turns {
    every given in turn.reply.personal {
      if result is some(guess) { given.plain() != guess.detail }
    }
  }

  var saved = List<Guess>()
  for source, turn in talk.turns {
    if source + age > talk.turns.size { break }
    if turn.reply.personal.first_where(given => may_say(talk, :personal(given))) is some(personal) {
      return Guess { detail: :personal(personal), method: :echo(source) }
    }

    for hint in turn.reply.hints {
      // Only the personal details in `reply.personal` are known to be in my own words.
      if hint is :personal(_) { continue }
      if may_say(talk, hint) and not is_replaced(talk, hint) {
        saved.push(Guess { detail: hint, method: :echo(source) })
      }
    }
  }

  prove every guess in saved { not is_replaced(talk, guess.detail) }

  // Somebody or something makes a better revelation than a state of affairs does.
  saved.min_by(guess => guess.detail is not :particular(_))
}

// Once he has heard of Rosie he has no use for "your daughter", whatever becomes of the name.
fn is_replaced(talk: Conversation, hint: Detail) -> Bool {
  talk.turns.any(turn => turn.reply.personal.any(personal => personal.plain() == hint))
}

// To name a fact right after asking about its facet would show how it's done.
fn showpiece(talk: Conversation, odds: Odds) -> Guess? {
  just_asked = (try talk.turns.last()?.guess).detail.needs().map(fact => fact.facet)
  fact = try deductions(talk, odds).first_where(fact => {
    odds.of(fact) >= showpiece_chance and not just_asked.has(fact.facet)
  })

  Guess { detail: :fact(fact), method: :deduction }
}

// He builds up to the surest one, to end on a hit.
fn closing_deduction(talk: Conversation, odds: Odds) -> Guess? {
  lights_left = lights + 1 - talk.turns.size
  ranked = deductions(talk, odds)
  fact = try ranked.first_items(lights_left).last()
  Guess { detail: :fact(fact), method: :deduction }
}

// The best new guess for each facet that the passenger hasn't settled outright, surest first.
fn deductions(talk: Conversation, odds: Odds) -> List<Fact> {
  claim every fact in result { may_say(talk, :fact(fact)) }

  var best = List<Fact>()
  for facet in Facet.all {
    if facet.facts().any(fact => talk.has_admitted(:fact(fact))) { continue }
    unused = facet.facts().filter(fact => may_say(talk, :fact(fact)))
    fact = unused.max_by(fact => odds.of(fact)) else continue
    if odds.of(fact) >= least_chance { best.push(fact) }
  }

  best.sorted_by(fact => -odds.of(fact))
}
