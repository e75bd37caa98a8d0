// Checks the driver's own wording, for the tests of the modules that hold it.
import ./clauses { Clause }
import ./conversation { Conversation, Reply }
import ./cues { Group }
import ./details { Detail, Personal }

// One of each kind.
pub const personal_samples: List<Detail> = [
  :personal(Personal.new(:name(:dog), "Rex")),
  :personal(Personal.new(:town, "Leeds")),
  :personal(Personal.new(:trade, "nurse")),
]

// These sound like a detail, or like news about the passenger, and are neither. Before you add one,
// read it as a passenger would who has denied everything.
const harmless: List<Text> = [
  // They're about him, other fares or the road.
  "I'll have to work for",
  "make a baby look",
  "me who's studying",
  "I'm studying you",
  "my own job",
  "their anniversary",
  "music thumping",
  "I shouldn't bring it to work",
  "when I'm working",
  "the meter from the office",
  "Sister, sister...",
  "Cat's eyes",

  // They're about how the passenger behaves in the cab.
  "You have a way of drawing",
  "Not yours.",
  "You've cleared my head",
  "you're so easy to read",
  "You're going to be a pleasure",
  "you've told me more",
  "You keep it beautifully",
  "your voice",
  "you're gracious company",
  "after you've paid",
  "You'd rather be accurate",
  "You see how",
  "You could have let that one stand, and you didn't",
  "You certainly didn't pick them",
  "you put me right",
  "You ride like",
  "You didn't flinch",
  "You needn't have told me",
  "Maybe, you say.",
  "you'd have wondered",
  "Right you are.",
  "I'll have your whole life",
  "I read people, you know.",

  // They use a detail's word in another sense.
  "job ads",
  "working something out",
  "tired of people asking",
  "child-free",
  "no children",
  "music behind it",
  "moving over",
]

fn clauses_of(speech: Str) -> List<Clause> {
  var rest = speech.replace("\n", " ")
  for phrase in harmless { rest = rest.replace(phrase, " ") }
  clauses.split(rest)
}

// Every detail that the speech has a word for, whoever it's said of.
fn named_in(speech: Str) -> List<Detail> {
  words = clauses_of(speech).flat_map(clause => clause.words)
  details.all.filter(detail => {
    clauses.contains(words, "{cues.for_detail(detail)},{cues.for_denial(detail)}")
      or Group.all.any(
        group => group.members.has(detail) and clauses.contains(words, group.phrases)
      )
  })
}

fn is_about_the_passenger(clause: Clause) -> Bool {
  clauses.contains(clause.words, "your, yours, youre, youve, you are, you were, you have, you had")
    or clauses.longest_match(clause.words, "you, youd, and you, but you, so you, then you") > 0
}

// He may say this to anybody, whatever they've denied.
pub fn expect_to_assert_nothing(speech: Str) {
  expect (speech, named_in(speech)) == (speech, [])
  personal = clauses_of(speech).filter(is_about_the_passenger)
  expect personal.flat_map(clause => clause.words).join(" ") == ""
}

// He may say this to anybody who hasn't denied `own`.
pub fn expect_to_assert_only(own: Detail, speech: Str) {
  others = named_in(speech).filter(named => {
    not Conversation.new(Reply { denials: [named] }).has_denied(own)
  })

  expect (speech, others) == (speech, [])
}
