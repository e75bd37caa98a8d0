// How far a denial reaches beyond its own statement.
part of mentions

// After a negation, these start a list that needs no "or": "I don't have a house and kids".
const having = "have a, have an, have any, got a, got an, got any, had a, had an, had any"

const sentence_words = "{verbs}, the, its, he, hes, she, shes, they, theyre, so, because, going"

// For each statement, whether a denial from earlier in its sentence takes it in.
fn reached_from_before(statements: [Statement]) -> List<Bool> {
  var has_or_ahead = List.filled(statements.size, false), has_or = false
  for at, statement in reverse statements {
    has_or =
      clauses.contains(statement.words, "or, nor") or (has_or and not statement.ends_sentence)
    has_or_ahead[at] = has_or
    if statement.stands_alone() { has_or = false }
  }

  var reached = List<Bool>(), denial_at: Size? = none
  for at, statement in statements {
    if statement.stands_alone() { denial_at = none }
    is_reached = denial_at is some(from) and match statements[from].reach {
      :finished => false
      :past_an_aside =>
        (at > from + 1 and statements[from + 1].cues.is_empty()) or statement.words is ["ever", ..]
      :to_an_or => has_or_ahead[at]
      :onward => true
    }

    reached.push(is_reached)
    if statement.denial is not none { denial_at = at }
    if statement.ends_sentence or statement.ends_afresh() { denial_at = none }
  }

  reached
}

// These are the reaches of "no", "I'm not", "I'm not rich" and "I don't have a car".
type Reach = finished | past_an_aside | to_an_or | onward

// `words` are those of a statement, from its denial on.
fn reach_of(words: [Text], pause: Char?) -> Reach {
  last = words.last_items(1)
  if clauses.contains(words, having) or clauses.contains(last, "been, got, a") { return :onward }
  if clauses.contains(last, "not, never, dont, havent, have") {
    return if pause is '…' { :onward } else { :past_an_aside }
  }

  if is_bare_denial(words) or clauses.contains(last, "sure, know, idea") {
    :finished
  } else {
    :to_an_or
  }
}

// Whether it's a thought of its own, and not an item in a list or an aside.
fn Statement.stands_alone(self) -> Bool {
  @has_own_speaker() or clauses.contains(@words_outside(@cues), sentence_words)
}

fn Statement.has_own_speaker(self) -> Bool {
  clauses.contains(@words, speakers) and longest_match(@words, "or, nor") == 0
}

// Whether an "or" joins the cue to another that has a denial in it: "I don't work or have kids".
fn Statement.shares_denial(self, cue: Cue) -> Bool {
  if @denial?.meaning == cue.meaning or @comes_before(cue, 1, "the, {owners}") { return false }
  @or_at is some(at) and at < cue.at
}

const retractions = """
  not, im not, i am not, we are not, i dont, i do not, i havent, not anymore, not any more,
  no longer, just kidding, only kidding, just joking, only joking, i lied
  """

const hesitations = "{answers.fillers}, god, but, wait"

// For each statement, whether what follows knocks it down: "Me, married? Nope", or "I'm married.
// Well, not any more".
fn reached_from_after(statements: [Statement]) -> List<Bool> {
  var reached = List.filled(statements.size, false), is_no = false, is_retracted = false
  for at, statement in reverse statements {
    // "How did you know I have kids? No way!" is only surprise.
    reached[at] =
      is_retracted or (is_no and statement.is_question and not statement.words.has("how"))

    words = without_leading(statement.words, hesitations)
    if words.is_empty() or statement.is_question { continue }
    is_no = answers.answer_in(words.join(" ")) is :deny or is_bare_denial(words)
    rest = without_leading(words, "no, nope, nah, {hesitations}")
    if not rest.is_empty() { is_retracted = longest_match(rest, retractions) == rest.size }
  }

  reached
}

// "My wife thinks so, I don't" doesn't take back the wife.
fn Statement.takes_for_granted(self, cue: Cue) -> Bool {
  @comes_before(cue, 1, owners) or (@comes_before(cue, 1, "the") and not @is_question)
}

fn without_leading(words: [Text], skipped: Str) -> [Text] {
  words[(words.find_where(word => longest_match([word], skipped) == 0) else words.size)..]
}
