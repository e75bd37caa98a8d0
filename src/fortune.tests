import ./conversation { Reply }
import ./lives { Life }
import ./rides
import ./wording

test "an honest passenger's fortune is about their own life" {
  life = Life { facts: [:retired, :settled, :grown_children, :rooted, :grief] }
  told = choose(rides.honest(life))
  expect told.facts.size == 3 and told.facts.all(fact => life.has(fact))
}

test "a passenger who says nothing still gets a fortune, with no details in it" {
  told = choose(Conversation.new(Reply {}))
  expect told == Fortune { facts: [], parting_shot: none }
  expect told.speeches().size == 2
}

test "a denied fact is left out, however likely he thinks it" {
  var talk =
    Conversation.new(Reply { denials: [:fact(:childless)], sure_denials: [:fact(:childless)] })
  talk.record(Guess { detail: :probe(:parent), method: :fishing }, Reply { answer: :deny })
  talk.record(Guess { detail: :fact(:studying), method: :deduction }, Reply { answer: :agree })
  expect Odds.after(talk.turns).of(:childless) > least_chance
  expect choose(talk).facts == [Fact.studying]
}

test "a hint that came too late for the lights is his parting shot" {
  told = choose(Conversation.new(Reply { hints: [:particular(:cat)] }))
  expect told.speeches().last() is some(last) and last.ends_with("You have a cat.")
}

test "he doesn't use the same fact twice at the curb" {
  told = choose(Conversation.new(Reply { hints: [:fact(:retired)] }))
  expect told.facts.has(:retired) and told.parting_shot is none
}

// The words with which each prophecy takes its fact for granted.
table gist(fact: Fact) -> Str {
  :studying        => "studying"
  :new_job         => "newer than you"
  :worn_out        => "That job"
  :content_at_work => "piece of work"
  :own_boss        => "customer"
  :between_jobs    => "The work will come"
  :retired         => "the days are your own"
  :single          => "both sides of the bed"
  :new_love        => "This new one"
  :settled         => "all these years"
  :strained        => "two of you"
  :heartbroken     => "won't think of them"
  :childless       => "no children"
  :small_children  => "little one"
  :teenagers       => "teenager"
  :grown_children  => "grown child"
  :newcomer        => "have arrived"
  :rooted          => "all your life"
  :leaving         => "that move"
  :far_from_home   => "place you came from"
  :money           => "money"
  :illness         => "diagnoses"
  :grief           => "you lost"
  :quarrel         => "quarrel"
  :decision        => "decision"
  :untroubled      => "This calm"
}

test "each fact is taken for granted by its own prophecy, and by no other" {
  for fact in Fact.all {
    expect Fact.all.filter(other => prophecy(other).replace("\n", " ").contains(gist(fact)))
      == [fact]
  }
}

test "no prophecy names anything that could be denied without its own fact" {
  for fact in Fact.all { wording.expect_to_assert_only(:fact(fact), prophecy(fact)) }
  wording.expect_to_assert_nothing(opening)
  wording.expect_to_assert_nothing(for_anyone)
}

test "no personal prophecy names anything that could be denied without its own detail" {
  for detail in wording.personal_samples {
    :personal(personal) = detail else panic("not personal")
    wording.expect_to_assert_only(detail, personal_prophecy(personal))
  }
}
