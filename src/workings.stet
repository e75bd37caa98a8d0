// Explains how each guess was made, by replaying the driver's odds over the conversation.
import printf
import ./contradictions
import ./conversation { Conversation, Guess }
import ./lives { Fact }
import ./odds { Odds }

// A smaller change in a fact's chance than this isn't worth mentioning.
const least_shift = 0.05

// `odds[n]` is what he believed just before turn n, and the last is what he believed at the curb.
pub type Workings { talk: Conversation, odds: List<Odds> }

pub fn Workings.new(take talk: Conversation) -> Workings {
  claim result.talk == talk

  var current = Odds.new(), odds: List<Odds> = [current]
  for turn in talk.turns {
    current.learn(turn)
    odds.push(current)
  }

  Workings { talk, odds }
}

// How he came by a guess that he made at this light. The curb counts as one more light.
pub fn Workings.of_guess(self, guess: Guess, light: Size) -> Text {
  // He only says that I told him if it's an echo, and then he quotes the turn that it came from.
  claim if guess.method is :echo(source) {
    quoted = printf.replace_control_chars(@talk.turns[source].reply.words)
    result.starts_with("You told me yourself, {place(source)}: \"{quoted}\"")
  } else {
    not result.starts_with("You told me")
  }

  match guess.method {
    :stock => "A stock line. It fits nearly everybody, and it's there to get you nodding."
    :fishing => {
      chance = @odds[light].of_any(guess.detail.covers())
      "Fishing. I gave it {percent(chance)}."
    }
    :deduction =>
      "Arithmetic. " + guess.detail.covers().map(fact => @of_fact(fact, light)).join(" ")
    :echo(source) => {
      words = printf.replace_control_chars(@talk.turns[source].reply.words)
      "You told me yourself, {place(source)}: \"{words}\" I only sat on it for a while."
    }
  }
}

// Names the turn before this light that gave a fact away, or the one or two that did most to.
pub fn Workings.of_fact(self, fact: Fact, light: Size) -> Text {
  // He only says that I'd told him so if I'd hinted at this very fact, or said yes to it.
  claim if result.starts_with("A safe bet") {
    any at, turn in @talk.turns[..light] {
      contradictions.states(turn, :fact(fact))
        and result == "A safe bet, since you'd told me so {place(at)}."
    }
  }

  if @talk.turns[..light].find_where(turn => turn.admissions().has(:fact(fact))) is some(turn) {
    return "A safe bet, since you'd told me so {place(turn)}."
  }

  helpful = List.filled_by(light, turn => turn).filter(turn => @shift(fact, turn) >= least_shift)
  most_helpful = helpful.sorted_by(turn => -@shift(fact, turn)).first_items(2).sorted()
  odds = "I'd give a stranger {percent(@odds[0].of(fact))} for that, and I gave you {percent(@odds[light].of(fact))}"
  if most_helpful.is_empty() { return "{odds}." }

  "{odds}, mostly for what you said {most_helpful.map(turn => place(turn)).join(" and ")}."
}

// What he learned from the reply at this light, apart from the guess that it answered. A fact that
// the passenger denied at any time is left out.
pub fn Workings.of_reply(self, light: Size) -> Text? {
  candidates = Fact.all.filter(fact => {
    not @talk.has_denied(:fact(fact)) and not @talk.turns[light].guessed(:fact(fact))
  })

  fact = try candidates.max_by(fact => @shift(fact, light))
  if @shift(fact, light) < least_shift { return none }

  (before, after) = (@odds[light].of(fact), @odds[light + 1].of(fact))
  "Your reply took \"{fact.label}\" from {percent(before)} to {percent(after)}."
}

pub fn Workings.of_ride(self) -> Text {
  at_the_curb = @odds[@talk.turns.size]
  """
    I keep odds on {lives.all.size.with_commas()} lives. When you got in, it was like picking one
    out of {whole(@odds[0].lives_in_play()).with_commas()}. By the curb it was one out of
    {whole(at_the_curb.lives_in_play()).with_commas()}.
    """
}

fn Workings.shift(self, fact: Fact, turn: Size) -> F64 {
  @odds[turn + 1].of(fact) - @odds[turn].of(fact)
}

fn place(turn: Size) -> Text {
  if turn == 0 { "as you got in" } else { "at light {turn}" }
}

// He's never certain, so he doesn't round to certainty.
fn percent(chance: F64) -> Text {
  match whole(chance * 100.0) {
    0 => "under 1%"
    100 => "over 99%"
    rounded => "{rounded}%"
  }
}

fn whole(number: F64) -> Int {
  number.round().to_int() else panic("the odds are always finite")
}
