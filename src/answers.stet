// Reads agreement, doubt or denial from the passenger's own words.
import ./clauses { Clause, longest_match }
import ./conversation { Answer }

// Phrases that answer whatever follows them, as in "yes I suppose I do".
table leading_phrases(answer: Answer) -> Str {
  :agree => """
    yes, yeah, yep, yup, yea, aye, correct, exactly, absolutely, definitely, indeed, agree, agreed,
    i agree, of course, spot on, thats right, thats true, youre right, no doubt, no kidding,
    how did you know, howd you know, you got me, uh huh, very true, so true, true enough
    """
  :doubt => """
    maybe, perhaps, possibly, probably, doubt, doubtful, i doubt, sort of, sorta, kind of, kinda,
    partly, somewhat, sometimes, could be, might be, i guess, i suppose, not sure, im not sure,
    i am not sure, unsure, dunno, dont know, i dont know, i do not know, idk, no idea, yes and no,
    hard to say, depends, it depends, who knows, more or less
    """
  :deny  => """
    no, nope, nah, never, wrong, false, incorrect, deny, disagree, i disagree, not at all,
    not really, not true, untrue, not right, not correct, not me, not even close, not a bit,
    way off, thats wrong, thats not true, thats not right, thats not me, youre wrong,
    absolutely not, definitely not, certainly not, of course not, probably not, afraid not,
    im afraid not, i dont think so, uh uh
    """
}

// Phrases that only answer when they stand alone: "right" does, and "right now I'm busy" doesn't.
table lone_phrases(answer: Answer) -> Str {
  :agree => """
    y, right, sure, certainly, totally, always, bingo, guilty, thats me, i do, i am, i have, i did,
    it is, there is, i think so, true
    """
  :doubt => "m, hm, hmm, hmmm, meh, eh, a bit, a little, in a way, not quite, not exactly"
  :deny  => """
    n, hardly, not yet, not anymore, not any more, i dont, i do not, im not, i am not, i havent,
    i didnt, it isnt, its not, there isnt
    """
}

const fillers =
  "well, oh, ah, um, uh, er, erm, hm, hmm, ha, haha, wow, ok, okay, actually, honestly, sorry"

// These only lead up to the answer when one follows, as in "absolutely wrong" and "yeah nah".
const lead_ins = """
  absolutely, definitely, exactly, of course, yeah, completely, totally, quite, dead, hell, god,
  thats, youre
  """

// These begin like an answer and aren't one.
const false_starts = "no one, never mind"

data Found { answer: Answer, is_whole_clause: Bool }

// Returns none if the line has no answer, or takes its answer back, so that he asks again and
// doesn't put words in the passenger's mouth.
pub fn answer_in(line: Str) -> Answer? {
  all = clauses.split(line)

  // "Hmm" is a doubt by itself, but in "hmm, no" it's only a pause.
  spoken =
    all.filter(clause => all.size == 1 or longest_match(clause.words, fillers) < clause.words.size)
  found = spoken.filter_map(clause => found_in(clause))
  var answer = (try found.first()).answer
  for later in found[1..] {
    if not later.is_whole_clause or later.answer == answer { continue }
    if answer is :deny or later.answer is :deny { return none }
    answer = :doubt
  }

  answer
}

fn found_in(clause: Clause) -> Found? {
  var words = clause.words[..]
  while longest_match(words, false_starts) == 0 {
    lead_in = longest_match(words, lead_ins)
    if at_start(words[lead_in..]) is some(found) and found.is_whole_clause { return found }
    if at_start(words) is some(found) { return found }
    if longest_match(words, fillers) == 0 { break }
    words = words[1..]
  }

  none
}

// A yes that runs straight into a no, as in "yes not really", isn't an answer.
fn at_start(words: [Text]) -> Found? {
  answer = try Answer.all.max_by(answer => phrase_size(words, answer))
  size = phrase_size(words, answer)
  if size == 0 { return none }

  rest = words[size..]
  is_taken_back = phrase_size(rest, :deny) > 0 or longest_match(rest, "not") > 0
  if answer is :agree and is_taken_back { return none }
  Found { answer, is_whole_clause: rest.is_empty() }
}

fn phrase_size(words: [Text], answer: Answer) -> Size {
  if longest_match(words, lone_phrases(answer)) == words.size { return words.size }
  longest_match(words, leading_phrases(answer))
}
