// Reads agreement, doubt or denial from the passenger's own words.
import ./clauses { Clause, longest_match }
import ./conversation { Answer }

// Phrases that answer whatever follows them, as in "yes I suppose I do".
table leading_phrases(answer: Answer) -> Str {
  :agree => """
    yes, yeah, yep, yup, yea, aye, true, correct, exactly, absolutely, definitely, indeed, agree,
    agreed, i agree, of course, spot on, thats right, thats true, youre right, no doubt, no kidding,
    how did you know, howd you know, you got me, uh huh, very true, so true
    """
  :doubt => """
    maybe, perhaps, possibly, probably, doubt, doubtful, i doubt, sort of, sorta, kind of, kinda,
    partly, somewhat, sometimes, could be, might be, i guess, i suppose, not sure, im not sure,
    i am not sure, unsure, dunno, dont know, i dont know, i do not know, idk, no idea, yes and no,
    hard to say, depends, it depends, who knows, more or less
    """
  :deny  => """
    no, nope, nah, never, wrong, false, incorrect, deny, disagree, i disagree, not at all,
    not really, not true, not me, not even close, not a bit, way off, yeah no, thats wrong,
    thats not true, thats not right, thats not me, youre wrong, absolutely not, definitely not,
    certainly not, of course not, probably not, afraid not, im afraid not, i dont think so, uh uh
    """
}

// Phrases that only answer when they stand alone: "right" does, and "right now I'm busy" doesn't.
table lone_phrases(answer: Answer) -> Str {
  :agree => """
    y, right, sure, certainly, totally, always, bingo, guilty, thats me, i do, i am, i have, i did,
    it is, there is, i think so
    """
  :doubt => "m, hm, hmm, hmmm, meh, eh, a bit, a little, in a way, not quite, not exactly"
  :deny  => """
    n, hardly, not yet, not anymore, not any more, i dont, i do not, im not, i am not, i havent,
    i didnt, it isnt, its not, there isnt
    """
}

const fillers =
  "well, oh, ah, um, uh, er, erm, hm, hmm, ha, haha, wow, ok, okay, actually, honestly, sorry"

// These begin like an answer and aren't one.
const false_starts = "no one, never mind"

data Found { answer: Answer, is_whole_clause: Bool }

// Returns none if the line has no answer, or takes its answer back, so that he asks again and
// doesn't put words in the passenger's mouth.
pub fn answer_in(line: Str) -> Answer? {
  all = clauses.split(line)

  // "Hmm" is a doubt by itself, but in "hmm, no" it's only a pause.
  spoken =
    all.filter(clause => all.size == 1 or longest_match(clause.words, fillers) < clause.words.size)
  found = spoken.filter_map(clause => found_in(clause))
  var answer = (try found.first()).answer
  for later in found[1..] {
    if not later.is_whole_clause or later.answer == answer { continue }
    if answer is :deny or later.answer is :deny { return none }
    answer = :doubt
  }

  answer
}

fn found_in(clause: Clause) -> Found? {
  var words = clause.words[..]
  while longest_match(words, false_starts) == 0 {
    best = try Answer.all.max_by(answer => phrase_size(words, answer))
    size = phrase_size(words, best)
    if size > 0 {
      return Found { answer: best, is_whole_clause: size == words.size }
    }

    if longest_match(words, fillers) == 0 { break }
    words = words[1..]
  }

  none
}

fn phrase_size(words: [Text], answer: Answer) -> Size {
  if longest_match(words, lone_phrases(answer)) == words.size { return words.size }
  longest_match(words, leading_phrases(answer))
}
