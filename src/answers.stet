// Reads agreement, doubt or denial from the passenger's own words.
import ./clauses { Clause, longest_match }
import ./conversation { Answer }
import ./cues

// Phrases that look like an answer wherever they are. `is_clear` says whether one counts.
table leading_phrases(answer: Answer) -> Str {
  :agree => """
    yes, yeah, yep, yup, yea, aye, correct, exactly, absolutely, definitely, indeed, agree, agreed,
    i agree, of course, spot on, thats right, thats true, youre right, no doubt, no kidding,
    how did you know, howd you know, you got me, uh huh, very true, so true, true enough
    """
  :doubt => """
    maybe, perhaps, possibly, probably, doubt, doubtful, i doubt, sort of, sorta, kind of, kinda,
    partly, somewhat, sometimes, could be, might be, i guess, i suppose, not sure, im not sure,
    i am not sure, unsure, dunno, dont know, i dont know, i do not know, idk, no idea, yes and no,
    hard to say, depends, it depends, who knows, more or less
    """
  :deny  => """
    no, nope, nah, never, wrong, false, incorrect, deny, disagree, i disagree, not at all,
    not really, not true, untrue, not right, not correct, not me, not even close, not a bit,
    way off, thats wrong, thats not true, thats not right, thats not me, youre wrong,
    absolutely not, definitely not, certainly not, of course not, probably not, afraid not,
    im afraid not, i dont think so, uh uh
    """
}

// Phrases that only answer when they stand alone: "right" does, and "right now I'm busy" doesn't.
table lone_phrases(answer: Answer) -> Str {
  :agree => """
    y, right, sure, certainly, totally, always, bingo, guilty, thats me, i do, i am, i have, i did,
    it is, there is, i think so, true
    """
  :doubt => "m, hm, hmm, hmmm, meh, eh, a bit, a little, in a way, not quite, not exactly"
  :deny  => """
    n, hardly, not yet, not anymore, not any more, i dont, i do not, im not, i am not, i havent,
    i didnt, it isnt, its not, there isnt
    """
}

pub const fillers =
  "well, oh, ah, um, uh, er, erm, hm, hmm, ha, haha, wow, ok, okay, actually, honestly, sorry"

// These only lead up to the answer when one follows, as in "absolutely wrong" and "yeah nah".
const lead_ins = """
  absolutely, definitely, exactly, of course, yeah, completely, totally, quite, dead, hell, god,
  thats, youre
  """

// These only round an answer off, as in "no way" and "I doubt it".
const tags = "way, so, it, that, about it, about that, at all, actually"

// Only a plain answer can run on, and only into a speaker: "no I have a dog".
const plain_answers = "yes, yeah, yep, yup, yea, aye, maybe, perhaps, no, nope, nah"
const speakers = "i, im, ive, id, my, we, were, weve"

// Words that point away from a yes or a no, apart from the other answers themselves.
const against_yes = "{cues.negations}, opposite, reverse, hardly, barely, rarely, seldom, nowhere"
const against_no = "deny, argue, disagree"

// `rest` is what's left of the clause after the answer.
data Found { answer: Answer, is_plain: Bool, rest: [Text] }

// Returns none if the line has no clear answer, or takes its answer back, so that he asks again and
// doesn't put words in the passenger's mouth.
pub fn answer_in(line: Str) -> Answer? {
  all = clauses.split(line)

  // "Hmm" is a doubt by itself, but in "hmm, no" it's only a pause.
  spoken =
    all.filter(clause => all.size == 1 or longest_match(clause.words, fillers) < clause.words.size)
  at = try spoken.find_where(clause => found_in(clause) is not none)
  first = try found_in(spoken[at])
  if not first.is_clear() or is_undercut(first.answer, spoken, at) { return none }

  var answer = first.answer
  for clause in spoken[at + 1..] {
    later = found_in(clause) else continue
    if not later.rest.is_empty() or later.answer == answer { continue }
    if answer is :deny or later.answer is :deny { return none }
    answer = :doubt
  }

  answer
}

// The answer that these words give, if they say nothing more.
pub fn lone_answer(words: [Text]) -> Answer? {
  clause = Clause { words }
  found = try found_in(clause)
  if longest_match(found.rest, tags) == found.rest.size { found.answer } else { none }
}

// Whether the rest of the clause leaves the answer meaning what it seems to. It doesn't in "no
// question" or "exactly the opposite".
fn Found.is_clear(self) -> Bool {
  if longest_match(@rest, tags) == @rest.size { return true }
  if not @is_plain { return false }
  is_repeated = phrase_size(@rest, @answer) == @rest.size
    or @rest.all(word => phrase_size([word], @answer) == 1)
  is_repeated or (longest_match(@rest, speakers) > 0 and not points_away(@rest, @answer))
}

// Whether the answer in clause `at` is at odds with what came before it, as in "nothing like me,
// right?", or with a "but" that it runs straight into.
fn is_undercut(answer: Answer, spoken: [Clause], at: Size) -> Bool {
  for index, clause in spoken {
    if index != at and points_away(clause.words, answer) { return true }
    if index >= at and clause.pause is not none { break }
  }

  false
}

// A maybe leaves room for anything.
fn points_away(words: [Text], answer: Answer) -> Bool {
  if answer is :doubt { return false }
  against = if answer is :agree { against_yes } else { against_no }
  for at in 0..words.size {
    // "No longer alive" isn't a no.
    if longest_match(words[at..], cues.deaths) > 0 { continue }
    if longest_match(words[at..], against) > 0 { return true }
    if Answer.all.any(other => other != answer and phrase_size(words[at..], other) > 0) {
      return true
    }
  }

  false
}

fn found_in(clause: Clause) -> Found? {
  var words = clause.words[..]
  loop {
    lead_in = longest_match(words, lead_ins)
    if at_start(words[lead_in..]) is some(found) and found.rest.is_empty() { return found }
    if at_start(words) is some(found) { return found }
    if longest_match(words, fillers) == 0 { return none }
    words = words[1..]
  }
}

fn at_start(words: [Text]) -> Found? {
  answer = try Answer.all.max_by(answer => phrase_size(words, answer))
  size = phrase_size(words, answer)
  if size == 0 { return none }
  Found { answer, is_plain: longest_match(words, plain_answers) == size, rest: words[size..] }
}

fn phrase_size(words: [Text], answer: Answer) -> Size {
  if longest_match(words, lone_phrases(answer)) == words.size { return words.size }
  longest_match(words, leading_phrases(answer))
}
