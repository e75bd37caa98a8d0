// What he must never say to whom, written out from the passenger's side. The lists use none
// of the tables in details.stet, so a slip in one of those can't pass for a rule.
import ./conversation { Turn, says_no_to, was_denied }
import ./details { Detail, Personal }

// Whether to assert this would go against anything that the passenger has said.
pub spec fn contradicts(turns: [Turn], asserted: Detail) -> Bool {
  any turn in turns {
    any said: Detail {
      (denies(turn, said) and is_lost_without(said, asserted))
        or (states(turn, said) and is_opposed(said, asserted))
        or (turn.reply.denials.has(said) and presumes_on(turns, said, asserted))
        or (turn.reply.dead.people.has(said)
          and (is_lost_without(said, asserted) or presumes_on(turns, said, asserted)))
        or ((turn.reply.dead.people.has(said) or turn.reply.dead.relations.has(said))
          and speaks_of(said, asserted))
    }
  }
}

// Whether to give this would go against a denial of it, or of its person or the job.
pub spec fn gives_what_was_denied(turns: [Turn], given: Personal) -> Bool {
  (any turn in turns { turn.reply.denied_phrases.has(given.phrase) })
    or (any turn in turns { turn.reply.dead.names.has(given.phrase) })
    or (any turn in turns {
      turn.reply.answer is :deny
        and turn.guess?.detail is :personal(missed)
        and missed.kind == given.kind
        and missed.phrase == given.phrase
    })
    or (given.kind is :name(person) and contradicts(turns, :particular(person)))
    or (given.kind is :trade and contradicts(turns, :probe(:earning)))
}

spec fn denies(turn: Turn, said: Detail) -> Bool {
  turn.reply.denials.has(said) or (turn.guess?.detail == said and turn.reply.answer is :deny)
}

spec fn flatly_denies(turn: Turn, said: Detail) -> Bool {
  turn.reply.sure_denials.has(said) or (turn.guess?.detail == said and turn.reply.answer is :deny)
}

pub spec fn states(turn: Turn, said: Detail) -> Bool {
  turn.reply.hints.has(said) or (turn.guess?.detail == said and turn.reply.answer is :agree)
}

spec fn is_lost_without(denied: Detail, asserted: Detail) -> Bool {
  denied == asserted or match denied {
    :probe(:coupled) => gives_a_partner(asserted)
    :probe(:parent) => gives_a_child(asserted)
    :probe(:earning) => gives_a_job(asserted)
    :particular(:marriage) => asserted is :particular(:wife | :husband)
    :particular(:former_love) => asserted is :fact(:heartbroken)
    else => false
  }
}

// Whether the passenger could take this to be about somebody who has died, in other words.
spec fn speaks_of(dead: Detail, asserted: Detail) -> Bool {
  (gives_a_partner(dead) and gives_a_long_partner(asserted))
    or (gives_a_child(dead)
      and dead is not :particular(:grandchild)
      and gives_a_child(asserted)
      and asserted is not :particular(_))
}

spec fn is_opposed(stated: Detail, asserted: Detail) -> Bool {
  match stated {
    :fact(:single) => gives_a_partner(asserted)
    :fact(:heartbroken) => gives_a_long_partner(asserted)
    :fact(:childless) => gives_a_child(asserted)
    :fact(:retired | :between_jobs) => gives_a_job(asserted)
    :fact(:own_boss) => asserted is :particular(:boss)
    else => (gives_a_partner(stated) and asserted is :fact(:single))
      or (gives_a_child(stated) and asserted is :fact(:childless))
  }
}

// Whether this is the opposite of something that I denied, though he can't be sure that I did.
spec fn presumes_on(turns: [Turn], denied: Detail, asserted: Detail) -> Bool {
  whole: Detail = match asserted {
    :fact(:single) if gives_a_partner(denied) => :probe(:coupled)
    :fact(:childless) if gives_a_child(denied) => :probe(:parent)
    :fact(:retired | :between_jobs) if gives_a_job(denied) => :probe(:earning)
    else => return false
  }

  every turn in turns {
    not flatly_denies(turn, denied)
      and not flatly_denies(turn, whole)
      and not turn.reply.stated.has(asserted)
      and not (turn.guess?.detail == asserted and turn.reply.answer is :agree)
  }
}

spec fn gives_a_long_partner(asserted: Detail) -> Bool {
  asserted is :probe(:side_of_bed)
    | :fact(:settled | :strained)
    | :particular(:wife | :husband | :marriage)
}

spec fn gives_a_partner(asserted: Detail) -> Bool {
  gives_a_long_partner(asserted) or asserted is :probe(:coupled | :lucky) | :fact(:new_love)
}

spec fn gives_a_child(asserted: Detail) -> Bool {
  asserted is :probe(:parent | :full_house | :letting_go)
    | :fact(:small_children | :teenagers | :grown_children)
    | :particular(:daughter | :son | :grandchild)
}

spec fn gives_a_job(asserted: Detail) -> Bool {
  asserted is :probe(:earning | :proud)
    | :fact(:new_job | :worn_out | :content_at_work | :own_boss)
    | :particular(:boss)
}

pub proof fn are_denied(turns: [Turn]) {
  claim every asserted: Detail {
    if contradicts(turns, asserted) { was_denied(turns, asserted) }
  } by {
    is_denied(turns, asserted)
  }
}

proof fn is_denied(turns: [Turn], asserted: Detail) {
  claim if contradicts(turns, asserted) { was_denied(turns, asserted) }

  if gives_a_long_partner(asserted) { rules_out(turns, :probe(:side_of_bed), asserted) }
  if gives_a_partner(asserted) { rules_out(turns, :probe(:coupled), asserted) }
  if gives_a_child(asserted) { rules_out(turns, :probe(:parent), asserted) }
  if gives_a_job(asserted) { rules_out(turns, :probe(:earning), asserted) }
}

proof fn rules_out(turns: [Turn], denied: Detail, asserted: Detail) {
  require asserted.needs().size > 0 and every fact in asserted.needs() { denied.covers().has(fact) }

  claim if any turn in turns { says_no_to(turn, denied) } { was_denied(turns, asserted) }
}
