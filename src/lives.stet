// The life situations that a passenger might be in. A life is one fact from each facet.

pub type Facet = work | love | children | home | worry

// `share` is a rough percentage of the city's passengers, before `affinity` adjusts it.
pub table Fact    | facet: Facet | share: Int | label: Str {
  studying        | :work        | 12         | "you're studying"
  new_job         | :work        | 14         | "you're new in your job"
  worn_out        | :work        | 20         | "your job is wearing you out"
  content_at_work | :work        | 21         | "you're happy in your job"
  own_boss        | :work        | 11         | "you work for yourself"
  between_jobs    | :work        | 9          | "you're out of work"
  retired         | :work        | 13         | "you're retired"
  single          | :love        | 27         | "you're single"
  new_love        | :love        | 14         | "you're newly in love"
  settled         | :love        | 34         | "you're in a long, happy couple"
  strained        | :love        | 13         | "you're in a couple that's struggling"
  heartbroken     | :love        | 12         | "you've just had a breakup"
  childless       | :children    | 42         | "you have no children"
  small_children  | :children    | 21         | "you have a small child"
  teenagers       | :children    | 15         | "you have a teenager"
  grown_children  | :children    | 22         | "your children are grown"
  newcomer        | :home        | 20         | "you've just moved here"
  rooted          | :home        | 33         | "you live where you grew up"
  leaving         | :home        | 17         | "you're planning to move away"
  far_from_home   | :home        | 30         | "you settled far from where you grew up"
  money           | :worry       | 24         | "you're worried about money"
  illness         | :worry       | 17         | "you're worried about somebody's health"
  grief           | :worry       | 11         | "you're grieving"
  quarrel         | :worry       | 13         | "you've fallen out with somebody"
  decision        | :worry       | 20         | "you have a big decision to make"
  untroubled      | :worry       | 15         | "you're at peace with things"
}

pub fn Facet.facts(self) -> List<Fact> { Fact.all.filter(fact => fact.facet == self) }

// How much more or less often two facts go together than their shares suggest. The fact from the
// earlier facet comes first. This is what lets an answer about work hint at a family.
table affinity(first: Fact, second: Fact) -> F64 {
  :studying                               | :single or :new_love          => 2.0
  :studying                               | :childless                    => 2.5
  :studying                               | :teenagers or :grown_children => 0.15
  :studying or :new_job                   | :newcomer                     => 2.0
  :studying or :between_jobs or :own_boss | :money                        => 2.0
  :worn_out                               | :decision                     => 1.6
  :between_jobs                           | :untroubled                   => 0.3
  :retired                                | :small_children or :teenagers => 0.08
  :retired                                | :grown_children               => 3.0
  :retired                                | :illness or :grief            => 1.8
  :single or :new_love                    | :childless                    => 1.8
  :settled or :strained                   | :childless                    => 0.6
  :heartbroken                            | :newcomer or :leaving         => 1.6
  :strained or :heartbroken               | :untroubled                   => 0.2
  :leaving                                | :decision                     => 2.0
  _                                       | _                             => 1.0
}

// The facts are in the order of their facets.
pub data Life { facts: [Fact; 5] }

pub fn Life.has(self, fact: Fact) -> Bool { @facts[Int(fact.facet)] == fact }

pub fn Life.has_any(self, facts: [Fact]) -> Bool { facts.any(fact => @has(fact)) }

// How common this life is. Only the ratio between two lives means anything.
pub fn Life.commonness(self) -> F64 {
  var weight = 1.0
  for at, fact in @facts {
    weight *= F64(fact.share)
    for earlier in @facts[..at] { weight *= affinity(earlier, fact) }
  }

  weight
}

fn every_combination() -> List<Life> {
  var lives: List<Life> = [Life { facts: [Fact.studying; 5] }]
  for facet in Facet.all {
    lives = lives.flat_map(life => facet.facts().map(fact => life.having(fact)))
  }

  lives
}

fn Life.having(self, fact: Fact) -> Life {
  var facts = @facts
  facts[Int(fact.facet)] = fact
  Life { facts }
}

pub const all: List<Life> = every_combination()
