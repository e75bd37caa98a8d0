import ./conversation { Guess, Reply }
import ./details

fn answered(detail: Detail, answer: Answer) -> Turn {
  Turn { guess: Guess { detail, method: :fishing }, reply: Reply { answer } }
}

fn is_close(a: F64, b: F64) -> Bool { (a - b).abs() < 1e-9 }

expect Fit.all.all(fit => is_close(Answer.all.sum(answer => likelihood(fit, answer)), 1.0))

test "a yes raises the odds, a no lowers them, and a maybe leans toward yes" {
  before = Odds.new().of(:newcomer)
  after = Answer.all.map(answer => Odds.after([answered(:probe(:boxes), answer)]).of(:newcomer))
  expect after[0] > after[1] > before > after[2]
}

test "an answer about work moves the odds on children" {
  odds = Odds.after([answered(:fact(:retired), :agree)])
  expect odds.of(:grown_children) > Odds.new().of(:grown_children) + 0.2
}

test "an opener teaches him nothing" {
  expect Odds.after([answered(:opener(:wary), each(Answer.all))]) == Odds.new()
}

test "a daughter means children, but no daughter doesn't mean none" {
  mentioned = Turn { guess: none, reply: Reply { hints: [:particular(:daughter)] } }
  denials: List<Detail> = [:particular(:daughter)]
  denied = Turn { guess: none, reply: Reply { denials, sure_denials: denials } }
  expect Odds.after([mentioned]).of(:childless) < 0.1
  expect Odds.after([denied]) == Odds.new()
}

test "the odds still add up after a passenger denies everything" {
  odds = Odds.after(details.all.map(detail => answered(detail, :deny)))
  expect is_close(odds.chances.sum(), 1.0)
  expect odds.chances.all(chance => chance > 0.0)
}

// This goes by the definition: try each answer, and average how much less unsure it leaves him.
test "the bits that he expects are the bits that he gains on average" {
  odds = Odds.after([answered(:probe(:tired), :agree), answered(:probe(:coupled), :doubt)])
  for probe in details.Probe.all {
    var gained = 0.0
    for answer in Answer.all {
      var chance = 0.0, later = copy odds
      for at, life in lives.all {
        fit = if life.has_any(probe.facts) { Fit.fits } else { fit_when_false(:probe(probe)) }
        chance += odds.chances[at] * likelihood(fit, answer)
      }

      later.learn(answered(:probe(probe), answer))
      gained += chance * (odds.lives_in_play() / later.lives_in_play()).log2()
    }

    expect is_close(odds.expected_bits(:probe(probe)), gained)
  }
}

test "the answer to a personal detail teaches him nothing" {
  personal = details.Personal.new(each(:name(:daughter), :town, :trade), "Cook")
  expect Odds.after([answered(:personal(personal), each(Answer.all))]) == Odds.new()
}
