// The honest score of a ride.
import ./conversation { Answer, Conversation, Guess }

pub table Verdict | label: Str {
  hit             | "HIT"
  maybe           | "MAYBE"
  miss            | "MISS"
  unanswered      | "NO ANSWER"
}

pub data Entry { light: Size, guess: Guess, verdict: Verdict }

pub data Totals { guesses: Size, hits: Size, maybes: Size, misses: Size, unanswered: Size }

table verdict(answer: Answer?) -> Verdict {
  :agree => :hit
  :doubt => :maybe
  :deny  => :miss
  none   => :unanswered
}

pub fn entries(talk: Conversation) -> List<Entry> {
  // There's one entry for each light, in order, with the guess that he made there.
  claim result.size == talk.turns.size - 1
  claim every at, entry in result {
    entry.light == at + 1 and talk.turns[at + 1].guess == entry.guess
  }

  // Only a yes is ever listed as a hit, and every no is listed as a miss.
  claim every at, entry in result {
    (entry.verdict is :hit) == (talk.turns[at + 1].reply.answer is :agree)
      and (entry.verdict is :maybe) == (talk.turns[at + 1].reply.answer is :doubt)
      and (entry.verdict is :miss) == (talk.turns[at + 1].reply.answer is :deny)
  }

  List.filled_by(talk.turns.size - 1, at => {
    turn = talk.turns[at + 1]
    guess = turn.guess else panic("only the greeting has no guess")
    Entry { light: at + 1, guess, verdict: verdict(turn.reply.answer) }
  })
}

pub fn totals(talk: Conversation) -> Totals {
  claim result.hits == talk.turns[1..].count(turn => turn.reply.answer is :agree)
  claim result.maybes == talk.turns[1..].count(turn => turn.reply.answer is :doubt)
  claim result.misses == talk.turns[1..].count(turn => turn.reply.answer is :deny)
  claim result.unanswered == talk.turns[1..].count(turn => turn.reply.answer is none)
  claim result.guesses == talk.turns.size - 1
  claim result.guesses == result.hits + result.maybes + result.misses + result.unanswered

  verdicts = talk.turns[1..].map(turn => verdict(turn.reply.answer))
  Totals {
    guesses: verdicts.size,
    hits: verdicts.count(given => given is :hit),
    maybes: verdicts.count(given => given is :maybe),
    misses: verdicts.count(given => given is :miss),
    unanswered: verdicts.count(given => given is :unanswered),
  }
}
