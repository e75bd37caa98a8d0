// Finds who a line names beside an "isn't mine" or the like. He can't tell which of them is meant,
// so he keeps off them all.
part of mentions

// "She isn't dead" counts too. It buries nobody, but it's too near a death to take a hint from.
fn Statement.disowns(self) -> Bool {
  @death is :denied or clauses.contains(@words, cues.disownings)
}

// This is for a line that tells of no death. In one that does, all of these are taken for dead.
fn disowned(statements: [Statement], named: [Detail], outright: [Detail]) -> List<Detail> {
  disownings = statements.filter(statement => statement.disowns())
  named.filter(detail => {
    is_somebody_else(detail)
      and disownings.any(disowning => not (outright.has(detail) and disowning.spares(detail)))
  })
}

// "Nobody died" and "the dog isn't mine" deny something, but not that I'm married.
fn Statement.spares(self, detail: Detail) -> Bool {
  if @death is :denied { return true }
  at = clauses.find(@words, cues.disownings) else return true
  target = @cues.last_where(cue => cue.at < at and cue.meaning is :detail(_))
    else @cues.first_where(cue => cue.meaning is :detail(_))
  target?.meaning is :detail(other) and other != detail
}
