// The driver's odds on every life, worked out by Bayes' rule from what has been said.
import ./conversation { Answer, Turn }
import ./details { Detail }
import ./lives { Fact }

// How a remark sits with the passenger's real life.
type Fit = fits | vaguely_wrong | wrong

// How often he expects each answer. None is impossible, since people lie and change their minds, so
// no run of answers can leave him without a life to believe in.
table likelihood(fit: Fit, answer: Answer) -> F64 {
  :fits          | :agree => 0.82
  :fits          | :doubt => 0.15
  :fits          | :deny  => 0.03
  :vaguely_wrong | :agree => 0.22
  :vaguely_wrong | :doubt => 0.23
  :vaguely_wrong | :deny  => 0.55
  :wrong         | :agree => 0.05
  :wrong         | :doubt => 0.10
  :wrong         | :deny  => 0.85
}

fn fit_when_false(detail: Detail) -> Fit {
  if detail is :probe(probe) and probe.is_vague { :vaguely_wrong } else { :wrong }
}

// One chance for each of `lives.all`. They add up to 1.
pub type Odds { chances: List<F64> }

// The odds before anything has been said.
pub fn Odds.new() -> Odds {
  var odds = Odds { chances: lives.all.map(life => life.commonness()) }
  odds.normalize()
  odds
}

pub fn Odds.after(turns: [Turn]) -> Odds uses nothing {
  var odds = Odds.new()
  for turn in turns { odds.learn(turn) }
  odds
}

pub fn Odds.learn(edit self, turn: Turn) {
  // He weighs nothing but my answer, my hints and the denials that he's sure of.
  claim before Odds.weigh(_, detail, given) {
    (turn.guess?.detail == detail and turn.reply.answer == given)
      or (given is :agree and turn.reply.hints.has(detail))
      or (given is :deny and turn.reply.sure_denials.has(detail))
  }

  if turn.guess is some(guess) and turn.reply.answer is some(answer) {
    @weigh(guess.detail, answer)
  }

  // "Yes, I'm retired" is one piece of evidence and not two.
  for hint in turn.reply.hints {
    if not turn.guessed(hint) { @weigh(hint, :agree) }
  }

  for denied in turn.reply.sure_denials {
    if not turn.guessed(denied) { @weigh(denied, :deny) }
  }
}

fn Odds.weigh(edit self, detail: Detail, answer: Answer) {
  claim if detail is :personal(_) { identical(self, old self) }

  if detail is :personal(_) { return }
  facts = if answer is :agree { detail.needs() } else { detail.covers() }
  if facts.is_empty() { return }

  if_true = likelihood(:fits, answer)
  if_false = likelihood(fit_when_false(detail), answer)
  for at, life in lives.all {
    @chances[at] *= if life.has_any(facts) { if_true } else { if_false }
  }

  @normalize()
}

fn Odds.normalize(edit self) {
  total = @chances.sum()
  for edit chance in @chances { chance /= total }
}

pub fn Odds.of_any(self, facts: [Fact]) -> F64 {
  var total = 0.0
  for at, life in lives.all {
    if life.has_any(facts) { total += @chances[at] }
  }

  total
}

pub fn Odds.of(self, fact: Fact) -> F64 { @of_any([fact]) }

// How many bits he expects to learn about the passenger's life from the answer to this remark.
pub fn Odds.expected_bits(self, detail: Detail) -> F64 {
  chance = @of_any(detail.covers())
  if_true = Answer.all.map(answer => likelihood(:fits, answer))
  if_false = Answer.all.map(answer => likelihood(fit_when_false(detail), answer))
  overall = List.filled_by(if_true.size, at => chance * if_true[at] + (1.0 - chance) * if_false[at])
  entropy(overall) - chance * entropy(if_true) - (1.0 - chance) * entropy(if_false)
}

// How many equally likely lives would leave him as unsure as he is.
pub fn Odds.lives_in_play(self) -> F64 { F64(2).pow(entropy(@chances)) }

fn entropy(chances: [F64]) -> F64 {
  chances.sum(chance => if chance > 0.0 { -chance * chance.log2() } else { 0.0 })
}
