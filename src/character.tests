import ./conversation { Reply }
import ./details { Detail }
import ./rides

const card = Life { facts: [:retired, :settled, :grown_children, :rooted, :grief] }

test "a card that's played honestly is read in full" {
  expect compare(card, rides.honest(card)).last() == "His favorite was right for 5 of 5."
}

test "a card that's lied about isn't" {
  denials = Facet.home.facts().map(fact => Detail.fact(fact))
  lines = compare(card, Conversation.new(Reply { hints: [:fact(:studying)], denials }))
  expect lines[1] == "  - you're retired: he had \"you're studying\""
  expect lines[4] == "  - you live where you grew up: you'd ruled out everything"
}

expect deal() != deal() or deal() != deal()
