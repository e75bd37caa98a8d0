// What has been said in the cab. This is all that the driver ever knows, and the place where the
// rule about denials is kept.
import ./details { Detail, Personal }
import ./lives { Fact }

pub type Answer = agree | doubt | deny

// `hints` and `denials` are what the words gave away, apart from the answer itself. There's no
// answer to the greeting, or to a guess that the passenger walked out on.
pub data Reply {
  words: Text = "",
  answer: Answer? = none,
  hints: List<Detail> = [],
  stated: List<Detail> = [],   // the hints that were given in so many words
  denials: List<Detail> = [],  // sure or doubtful
  sure_denials: List<Detail> = [],
  personal: List<Personal> = [],
  denied_phrases: Set<Text> = Set(),  // any personal detail with one of these is denied
  dead: Dead = Dead {},
}

// Who he takes to have died. After "my daughter died" he can't tell which daughter, so she's in
// `people`. After "Rosie died" he can, so a daughter is only in `relations`.
pub data Dead { people: List<Detail> = [], names: Set<Text> = Set(), relations: List<Detail> = [] }

pub spec fn Dead.has_all(self, other: Dead) -> Bool {
  (every person in other.people { @people.has(person) })
    and (every relation in other.relations { @relations.has(relation) })
    and (every name: Text {
      if other.names.has(name) { @names.has(name) }
    })
}

pub fn Dead.add(edit self, more: Dead) {
  claim @has_all(old self) and @has_all(more)

  for person in more.people { @people.push_unique(person) }
  for relation in more.relations { @relations.push_unique(relation) }
  @names.add_all(more.names)
}

pub spec fn Reply.gave_away(self, detail: Detail) -> Bool {
  match detail {
    :personal(personal) => @personal.has(personal)
    else => @hints.has(detail)
  }
}

// How the driver came by a guess. An echo holds the number of the turn that gave him the hint.
pub type Method = stock | fishing | deduction | echo(Size)

pub data Guess { detail: Detail, method: Method }

// Turn 0 is the greeting, which has no guess. Turn n is the nth traffic light.
pub data Turn { guess: Guess?, reply: Reply }

pub type Conversation { pub readonly turns: List<Turn> }
  claim @turns.size >= 1
  claim every at, turn in @turns { (turn.guess is none) == (at == 0) }

  // He never asserts what the passenger has already denied.
  claim every at, turn in @turns {
    if turn.guess is some(guess) { not was_denied(@turns[..at], guess.detail) }
  }

  // What he credits to my own words is a hint from that earlier turn.
  claim every at, turn in @turns {
    if turn.guess is some(guess) { is_rightly_credited(@turns[..at], guess) }
  }

pub fn Conversation.new(take greeting: Reply) -> Conversation {
  Conversation { turns: [Turn { guess: none, reply: greeting }] }
}

pub fn Conversation.record(edit self, guess: Guess, take reply: Reply) {
  proved require not was_denied(@turns, guess.detail)
  proved require is_rightly_credited(@turns, guess)
  claim @turns == old @turns + [Turn { guess, reply }]

  @turns.push(Turn { guess, reply })
}

pub fn Turn.guessed(self, detail: Detail) -> Bool {
  @guess is some(guess) and guess.detail.is_same_as(detail)
}

// What the passenger said was so in this turn.
pub fn Turn.admissions(self) -> List<Detail> {
  if @guess is some(guess) and @reply.answer is :agree {
    @reply.hints + [guess.detail]
  } else {
    @reply.hints
  }
}

// What the passenger said wasn't so in this turn.
fn Turn.denials(self) -> List<Detail> {
  claim every detail: Detail { result.has(detail) == says_no_to(self, detail) }

  stated =
    @reply.denials + @reply.dead.people + @admissions().filter_map(detail => detail.rules_out())
  if @guess is some(guess) and @reply.answer is :deny { stated + [guess.detail] } else { stated }
}

pub fn Conversation.has_denied(self, detail: Detail) -> Bool {
  claim result == was_denied(@turns, detail)

  if detail is :personal(personal) {
    if @turns.any(turn => turn.disowns(personal)) { return true }
    if personal.plain() is some(plain) and @has_ruled_out(plain) { return true }
  }

  @has_ruled_out(detail)
}

// Whether a guess that's still waiting for its answer is denied, counting the reply so far. The
// reply goes on the record and comes off again, since to copy both each time would be slow.
pub fn Conversation.would_deny(edit self, guess: Guess, edit reply: Reply) -> Bool {
  proved require not was_denied(@turns, guess.detail)
  proved require is_rightly_credited(@turns, guess)
  claim identical(self, old self) and identical(reply, old reply)
  claim result == was_denied(@turns + [Turn { guess, reply }], guess.detail)

  @record(guess, replace(edit reply, Reply {}))
  is_denied = @has_denied(guess.detail)
  turn = @turns.pop() else panic("the turn was just recorded")
  reply = take turn.reply
  is_denied
}

fn Turn.disowns(self, personal: Personal) -> Bool {
  @reply.denied_phrases.has(personal.phrase)
    or @reply.dead.names.has(personal.phrase)
    or (@reply.answer is :deny and @guessed(:personal(personal)))
}

fn Conversation.has_ruled_out(self, detail: Detail) -> Bool {
  claim result == was_ruled_out(@turns, detail)

  needs = detail.needs()
  @has_said_no_to(detail)
    or (detail.premise() is some(premise) and @has_said_no_to(premise))
    or (not needs.is_empty() and needs.all(fact => @has_crossed_off(fact)))
    or (detail is :fact(lack) and @has_left_in_doubt(lack))
    or @has_buried(detail)
}

fn Conversation.has_said_no_to(self, detail: Detail) -> Bool {
  claim result == (any turn in @turns { says_no_to(turn, detail) })

  @turns.any(turn => turn.denials().has(detail))
}

fn Conversation.has_crossed_off(self, fact: Fact) -> Bool {
  claim result == was_crossed_off(@turns, fact)

  @turns.any(turn => turn.denials().any(denied => denied.covers().has(fact)))
}

fn Conversation.has_left_in_doubt(self, lack: Fact) -> Bool {
  claim result == was_left_in_doubt(@turns, lack)

  if @turns.any(turn => turn.states_outright(:fact(lack))) { return false }
  @turns.any(turn => (turn.reply.denials + turn.reply.dead.people).any(denied => {
    denied.tie() is some(tie)
      and tie.lacks.has(lack)
      and not @turns.any(
        other => other.surely_denies(denied) or other.surely_denies(:probe(tie.whole))
      )
  }))
}

fn Conversation.has_buried(self, detail: Detail) -> Bool {
  claim result == was_buried(@turns, detail)

  @turns.any(turn => {
    (turn.reply.dead.people + turn.reply.dead.relations).any(dead => detail.could_be(dead))
  })
}

fn Turn.states_outright(self, detail: Detail) -> Bool {
  @reply.stated.has(detail) or (@guessed(detail) and @reply.answer is :agree)
}

fn Turn.surely_denies(self, detail: Detail) -> Bool {
  @reply.sure_denials.has(detail) or (@guessed(detail) and @reply.answer is :deny)
}

pub fn Conversation.has_guessed(self, detail: Detail) -> Bool {
  @turns.any(turn => turn.guessed(detail))
}

pub fn Conversation.has_admitted(self, detail: Detail) -> Bool {
  @turns.any(turn => turn.admissions().has(detail))
}

pub spec fn is_rightly_credited(turns: [Turn], guess: Guess) -> Bool {
  if guess.method is :echo(source) {
    source < turns.size and turns[source].reply.gave_away(guess.detail)
  }
}

// A personal detail is denied in any spelling, and by whatever rules out its person or the job.
pub spec fn was_denied(turns: [Turn], detail: Detail) -> Bool {
  was_ruled_out(turns, detail)
    or (detail is :personal(personal)
      and ((any turn in turns { turn.disowns(personal) })
        or (personal.plain() is some(plain) and was_ruled_out(turns, plain))))
}

// A detail is ruled out if the passenger said no to it, to its premise, or to every fact that could
// make it true. One that was left in doubt, or could be somebody who has died, counts too, since he
// has to keep off it.
spec fn was_ruled_out(turns: [Turn], detail: Detail) -> Bool {
  (any turn in turns { says_no_to(turn, detail) })
    or (detail.premise() is some(premise) and any turn in turns { says_no_to(turn, premise) })
    or (detail.needs().size > 0 and every fact in detail.needs() { was_crossed_off(turns, fact) })
    or (detail is :fact(lack) and was_left_in_doubt(turns, lack))
    or was_buried(turns, detail)
}

spec fn was_buried(turns: [Turn], detail: Detail) -> Bool {
  any turn in turns {
    any dead in turn.reply.dead.people + turn.reply.dead.relations { detail.could_be(dead) }
  }
}

// After "no kids tonight" he can't say that I'm child-free, unless I've settled it at some point.
spec fn was_left_in_doubt(turns: [Turn], lack: Fact) -> Bool {
  (every turn in turns { not turn.states_outright(:fact(lack)) }) and any turn in turns {
    any denied in turn.reply.denials + turn.reply.dead.people {
      denied.tie() is some(tie) and tie.lacks.has(lack) and every other in turns {
        not other.surely_denies(denied) and not other.surely_denies(:probe(tie.whole))
      }
    }
  }
}

spec fn was_crossed_off(turns: [Turn], fact: Fact) -> Bool {
  any turn in turns {
    any denied: Detail { says_no_to(turn, denied) and denied.covers().has(fact) }
  }
}

pub spec fn says_no_to(turn: Turn, detail: Detail) -> Bool {
  turn.reply.denials.has(detail)
    or turn.reply.dead.people.has(detail)
    or (any hint in turn.reply.hints { hint.rules_out() == detail })
    or (turn.guess is some(guess) and match turn.reply.answer {
      :deny => guess.detail == detail
      :agree => guess.detail.rules_out() == detail
      else => false
    })
}
