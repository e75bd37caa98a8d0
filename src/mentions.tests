// The helpers that several parts' tests share, and then the tests of the words that he listens for.
// Each part has its own tests beside it.
import ./answers
import ./conversation { Conversation, Reply }
import ./details { Opener, Probe, name }
import ./lives { Fact }

// What the line denies, and whoever it says has died.
fn Mentions.denied_or_dead(self) -> List<Detail> {
  @denials + @roster.dead().filter(person => not @denials.has(person))
}

// Writes each hint as +name, and whatever is denied or dead as -name.
fn heard(line: Str) -> Text {
  found = in_line(line)
  signed = found.hints.map(hint => "+{name(hint)}")
    + found.denied_or_dead().map(denied => "-{name(denied)}")
  signed.join(" ")
}

fn hinted(line: Str) -> Text { in_line(line).hints.map(hint => name(hint)).join(" ") }

fn surely_denied(line: Str) -> Text {
  in_line(line).sure_denials.map(denied => name(denied)).join(" ")
}

fn rules_out(line: Str, detail: Detail) -> Bool {
  found = in_line(line)
  Conversation.new(Reply { hints: found.hints, denials: found.denied_or_dead() }).has_denied(detail)
}

// Every phrase that gives a hint, with the detail that it hints at.
fn every_cue() -> List<(Text, Detail)> {
  details.all
    .flat_map(detail => cues.for_detail(detail).split(',').map(cue => (Text(cue.trim()), detail)))
    .filter(((cue, _)) => not cue.is_empty())
}

// Puts each cue in place of the _. One with a speaker of its own, as "I work" has, wouldn't fit.
fn expect_to_deny_anything(frame: Str) {
  for (cue, detail) in every_cue() {
    if clauses.contains(clauses.split(cue)[0].words, speakers) { continue }
    line = frame.replace("_", cue)
    if line == "I am child-free" { continue }  // That's a cue itself, whose opposite is a child.
    expect (line, in_line(line).denials.has(detail)) == (line, true)
  }
}

// Puts each thing in place of the _. It has to be denied, and leave no hint to move his odds.
fn expect_to_be_gone(frame: Str, things: Str) {
  for thing in things.words() {
    [detail] = in_line("my {thing}").hints else panic("each is one hint")
    line = frame.replace("_", thing)
    found = in_line(line)
    expect (line, found.denials.has(detail), found.hints.has(detail)) == (line, true, false)
  }
}

const belongings = "job dog cat wife husband girlfriend kids son baby mortgage piano"

// Each of these lists is separated by semicolons.
const ways_i_am = """
  I'm single; I am newly married; I'm retired now; we're childless; I'm self-employed;
  I've been unemployed; I'm a student; I'm unwell; I have a son; I've got two teenagers;
  I have debts; I have my own business; Well I'm still single; I retired last year
  """

const denials_that_run_on = """
  no mate; no I don't; I'm not; not me; I haven't got a cat; I have no pets; I never had one;
  I don't go out much; I don't have to; I used to; no we're not; I'm not worried about the hospital
  """

table Standing | words: Str          | detail: Detail       | lacking: Str {
  single       | "I'm single"        | :fact(:single)       | "a single regret"
  retired      | "I'm retired"       | :fact(:retired)      | "a pension"
  unemployed   | "I'm unemployed"    | :fact(:between_jobs) | "a job interview"
  childless    | "I'm childless"     | :fact(:childless)    | "a child"
  own_boss     | "I'm self-employed" | :fact(:own_boss)     | "a boss"
  separated    | "I'm separated"     | :fact(:heartbroken)  | "a divorce"
}

test heard {
  "yes"                                     => ""
  "The airport, to meet my sister"          => "+journey +sister"
  "no, but my daughter does"                => "+daughter"
  "I want to go to the airport"             => "+journey"
  "no I have a dog"                         => "+dog"
  "I don't see my son much"                 => "+son"
  "the kids won't sleep"                    => "+parent"
  "I don't like my job"                     => "+worn_out"
  "I can't pay the rent"                    => "+money"
  "my ex-wife would agree"                  => "+former_love"
  "my kids, they don't sleep"               => "+parent"
  "I'll say"                                => ""
  "I'll never tell"                         => ""
  "I'm sick of the rain"                    => ""
  "no kids"                                 => "-parent"
  "I don't think I have a brother"          => "-brother"
  "I'm not married"                         => "-marriage"
  "I have a dog and no cat"                 => "+dog -cat"
  "no cat, but a dog"                       => "+dog -cat"
  "I don't have kids, a dog, or a boss"     => "-parent -dog -boss"
  "no kids and I love my job"               => "+content_at_work -parent"
  "Children? God, no."                      => "-parent"
  "A husband? Never had one."               => "-husband"
  "it's not my mother, it's my father"      => "+father -mother"
  "I wish I had a dog"                      => "-dog"
  "I used to have a cat"                    => "-cat"
  "I'm an only child"                       => "-sister -brother"
  "no pets"                                 => "-dog -cat"
  "no money worries"                        => "-money"
  "I don't work for myself"                 => "-own_boss"
  "I haven't worked in years"               => "-earning"
  "I don't work"                            => "-earning"
  "I have a dog. Well, I don't have a dog." => "-dog"
  "It isn't about the money"                => "-money"
  "My job? I don't have one."               => "-earning"
  "I have 0 kids"                           => "-parent"
  "do I look like I have kids?"             => "-parent"
  "I'm too young to be retired"             => "-retired"
  "I quit my job"                           => "+between_jobs"
  "not really I have two kids"              => "+parent"
  "nothing to do with money"                => "-money"
  "the money isn't a problem"               => "-money"
  "I'm not worried about my rent"           => "-money"
  "What dog?"                               => "-dog"
  "yes, every single day"                   => ""
  "right on the money"                      => ""
  "kids, nope"                              => "-parent"
  "kids no pets no"                         => "-parent -dog -cat"
  "A job with no pay? No."                  => "-earning"
  "I'm out of a job"                        => "+between_jobs"
  "I work for myself"                       => "+own_boss"
  "I don't have a mother"                   => "-mother"
  "I have a mother"                         => "+mother"
  "I'm not a mother"                        => "-parent"
}

test "every cue is a hint by itself, and a denial after a negation" {
  for detail in details.all {
    for phrase in cues.for_detail(detail).split(',').filter(phrase => not phrase.is_empty()) {
      is_over = phrase.trim() is "divorced" | "widow" | "widowed" | "widower"
      denials: List<Detail> = if is_over { [:probe(:side_of_bed)] } else { [] }
      found = in_line(phrase)
      expect found.hints == [detail] and found.denials == denials and found.sure_denials == denials
      dead: List<Detail> = if phrase.contains("widow") { [:particular(:marriage)] } else { [] }
      expect found.roster.dead() == dead
      for negated in ["not {phrase}", "I haven't got any {phrase}", "{phrase}? No."] {
        expect in_line(negated).denials.has(detail)
      }
    }
  }
}

table plain_denial(fact: Fact) -> Str {
  :studying        => "I don't study"
  :new_job         => "I'm not new in my job"
  :worn_out        => "my job is not wearing me out"
  :content_at_work => "I'm not happy in my job"
  :own_boss        => "I don't work for myself"
  :between_jobs    => "I'm not out of work"
  :retired         => "I haven't retired"
  :single          => "I'm not single"
  :new_love        => "I'm not in love"
  :settled         => "we're not a happy couple"
  :strained        => "we aren't going through a rough patch"
  :heartbroken     => "there hasn't been a breakup"
  :childless       => "I'm not childless"
  :small_children  => "I don't have a small child"
  :teenagers       => "my kids are not teenagers"
  :grown_children  => "my kids aren't grown"
  :newcomer        => "I haven't just moved here"
  :rooted          => "I didn't grow up here"
  :leaving         => "I'm not planning to move"
  :far_from_home   => "I'm not far from home"
  :money           => "I'm not worried about money"
  :illness         => "I'm not worried about anyone's health"
  :grief           => "I haven't lost anybody"
  :quarrel         => "I haven't fallen out with anybody"
  :decision        => "I have nothing to decide"
  :untroubled      => "I'm not at peace"
}

test "every fact can be denied in plain words" {
  for fact in Fact.all {
    expect in_line(plain_denial(fact)).denials.any(denied => denied.covers().has(fact))
  }
}

table denial_of_opener(opener: Opener) -> Str {
  :self_critic   => "I'm not hard on myself"
  :two_sides     => "I'm never the life of the party"
  :unused_talent => "I have no talents"
  :rehearsing    => "I don't go back over conversations"
  :keepsake      => "I don't have keepsakes"
  :wary          => "I've never trusted anybody"
  :other_road    => "I never wonder what might have been"
}

table denial_of_probe(probe: Probe) -> Str {
  :earning     => "I don't earn a living"
  :sized_up    => "nobody is sizing me up"
  :own_hours   => "I don't set my own hours"
  :proud       => "I'm not proud of what I do"
  :job_ads     => "I haven't been looking at job ads"
  :old_hand    => "I never stuck to one line of work"
  :coupled     => "I'm not with anyone"
  :busy_heart  => "I don't think about love"
  :bruised     => "I've never had my heart broken"
  :side_of_bed => "I don't share a bed"
  :lucky       => "nobody is in love with me"
  :parent      => "I have no offspring"
  :full_house  => "there's no youngster at home"
  :letting_go  => "I never raised anybody"
  :boxes       => "I've had no change of address"
  :back_home   => "I'm not from far away"
  :one_face    => "I don't miss anybody"
  :lying_awake => "I'm not lying awake"
  :unsaid      => "there's nobody I'd like to talk to"
  :bad_news    => "I'm not expecting bad news"
  :beginning   => "I'm not starting anything"
  :ending      => "nothing has ended"
  :tired       => "I'm not sleepy"
  :crossroads  => "I'm not at a crossroads"
  :eggshells   => "I never have to pick my words"
  :meter       => "I'm not watching what I spend"
}

test "every opener and every probe can be denied in plain words" {
  for opener in Opener.all { expect heard(denial_of_opener(opener)) == "-{opener.name}" }
  for probe in Probe.all { expect heard(denial_of_probe(probe)) == "-{probe.name}" }
}

test "a denial counts in another form of the same word" {
  for (cue, detail) in every_cue().filter(((cue, _)) => not cue.contains(" ")) {
    expect (cue, in_line("I haven't any {cue}s").denials.has(detail)) == (cue, true)
  }

  for (form, cue) in [
    ("babies", "baby"),
    ("puppies", "puppy"),
    ("wives", "wife"),
    ("exes", "ex"),
    ("little ones", "little one"),
    ("marry", "married"),
    ("retire", "retired"),
    ("break up", "broke up"),
    ("broken up", "broke up"),
    ("fall out", "fell out"),
    ("lose anyone", "lost anyone"),
    ("lost someone", "lost anyone"),
    ("musical", "music"),
    ("grow up around here", "grew up here"),
    ("travelling", "trip"),
    ("financial", "money"),
  ] {
    expect (form, heard("never {form}")) == (form, heard("never {cue}"))
  }
}

test "every \"n't\" denies what \"not\" does, however its apostrophe is typed" {
  for verb in "do does did have has had is are was were could would should must need".words() {
    for mark in ["'", "’", "‘", "`", "´", "ʼ", "′", "＇", "\"", ";", " ", ""] {
      line = "{verb}n{mark}t married"
      expect (line, heard(line)) == (line, heard("{verb} not married"))
    }
  }
}

test "a line means the same with anything that looks like an apostrophe" {
  for line in "{ways_i_am}; {denials_that_run_on}; I'm a mum; you're single".split(';') {
    for mark in ["’", "‘", "`", "´", "ʼ", "′", "＇"] {
      typed = line.replace("'", mark)
      expect (typed, heard(typed)) == (typed, heard(line))
    }
  }
}

test "a denial covers its whole list, whether or not he knows the other things in it" {
  expect_to_deny_anything(
    each(
      "I don't have a car, _ or a boat",
      "I haven't got a car, a boat, _",
      "I never had a house and _",
      "no car, boat or _",
      "I'm not rich, famous, or _",
      "I don't work or have any _",
      "I have no money worries, boat or _",
    )
  )
}

test "a denial that breaks off covers what it goes on to name" {
  expect_to_deny_anything(
    each(
      "I'm not, sadly, _",
      "I'm not... _",
      "I don't have, um, _",
      "I do not (thank god) have any _",
      "I have never, ever been _",
      "I'm not, and never have been, _",
    )
  )
}

test "a finished denial leaves what comes next alone" {
  for first in ["no,", "no I don't,", "not really,", "no, sadly,", "I don't have a car."] {
    for second in ["two kids", "married", "a dog or two", "I have a cat"] {
      line = "{first} {second}"
      expect (line, heard(line)) == (line, heard(second))
    }
  }
}

test "whatever he'd count as a miss denies the question that it answers" {
  question = each("_?", "Me with _?", "_ and a boat?", "You think _? Me?")
  for no in ["Nope", "Nah", "Ha! Wrong.", "Hardly", "Oh, way off", "No I have a van", "Never"] {
    expect answers.answer_in(no) is :deny
    expect_to_deny_anything("{question} {no}")
  }
}

test "whatever I take straight back is denied" {
  pause = each(",", ".", " but")
  for retraction in ["no I'm not", "well, not any more", "actually I don't", "just kidding"] {
    expect_to_deny_anything("I am _{pause} {retraction}")
  }
}

test "a no that's about something else takes nothing back" {
  for line in [
    "Kids? Two. A boat? No.",
    "Kids? Yes. A boat? Nope.",
    "How did you know I have kids? No way!",
    "I have kids, no",
    "my kids think so, I don't",
    "maybe the kids do, I don't",
  ] {
    expect (line, heard(line)) == (line, "+parent")
  }
}

test "a denial needs no \"not\" of its own" {
  expect_to_deny_anything(
    each(
      "I am far from being _",
      "I am nowhere near _",
      "I am anything but _",
      "I am hardly _",
      "I have yet to be _",
      "I lied about being _",
      "I was joking about the _",
      "you're wrong about the _",
      "I am _-free",
      "the _ aren't mine",
    )
  )
}

test "to have no trouble with something is never a hint of that trouble" {
  denial = each("no", "I have no", "I don't have any", "I haven't any")
  for trouble in "worries problems troubles trouble issues concerns".words() {
    for subject in ["money", "debt", "mortgage", "rent"] {
      line = "{denial} {subject} {trouble}"
      expect (line, heard(line)) == (line, "-money")
    }
  }
}

test "to be keen to see somebody is to have them" {
  for keen in ["I can't wait to", "I want to", "I just want to"] {
    for plan in ["see the kids", "get home to the dog", "see the grandchildren"] {
      expect heard("{keen} {plan}") == heard("I'm going to {plan}")
    }

    expect heard("{keen} have kids") == "-parent"
  }
}

test "what only looks like a retraction, a list or a loss denies nothing" {
  for line in [
    "I'm retired, no kidding",
    "I live far from the kids",
    "the kids free me up",
    "I don't have a car, going to work",
    "we passed a park, my wife loves it",
    "Sarah's divorced",
  ] {
    expect (line, in_line(line).denied_or_dead().size) == (line, 0)
  }

  expect not rules_out("I'm not divorced, separated or widowed", :particular(:marriage))
}

test "if one line says both that I have somebody and that I haven't, he can assert neither" {
  for (things, lack) in [
    ("a wife, a husband, a girlfriend, a new partner", Fact.single),
    ("kids, a son, a baby, two teenagers, a grandchild", :childless),
  ] {
    for thing in things.split(',') {
      for line in ["I have {thing}. I don't have {thing}", "I don't have {thing}. I have {thing}"] {
        expect (line, rules_out(line, :fact(lack))) == (line, true)
        expect in_line("I have {thing}").hints is [had] and rules_out(line, had)
      }
    }
  }
}

test surely_denied {
  "I'm married with no kids"                 => "parent"
  "I'm single, but I have no kids"           => "parent"
  "I have a dog. I have no kids"             => "parent"
  "no kids, no job and no pets"              => "parent earning dog cat"
  "yeah I don't have kids"                   => "parent"
  "Kids? No way"                             => "parent"
  "I'm not a mother"                         => "parent"
  "I'm not a student"                        => "studying"
  "I'm not in a relationship"                => "coupled"
  "I'm not single"                           => "single"
  "I'm not working"                          => "earning"
  "I don't work"                             => "earning"
  "I'm divorced"                             => "side_of_bed"
  "no job, a wife and kids"                  => "earning"
  "No kids. They're with the babysitter"     => ""
  "I don't have any more kids"               => ""
  "I have no teenage kids"                   => ""
  "I'm not a child"                          => ""
  "I'm not at work"                          => ""
  "I don't work well"                        => ""
  "I'm not working with kids"                => ""
  "I'm not working, I'm sick"                => ""
  "I have no babysitter"                     => ""
  "I don't have a girlfriend, I have a wife" => ""
  "I have no boyfriend, I have a girlfriend" => ""
  "I don't have a girlfriend, I'm married"   => ""
  "I don't drive I'm retired"                => ""
  "no I don't I work for myself"             => ""
  "my girlfriend's dog died"                 => ""

  // README.md gives these, and the last three are the rule's limits.
  "maybe, I'm married with no kids"          => "parent"
  "I have a son. No kids"                    => ""
  "Home, I have no kids"                     => ""
  "I have no kids. Take me home"             => ""
  "My sister is lucky. No kids"              => "parent"
}

test "a flat denial before \"my\" denies what follows, and leaves no hint" {
  denial =
    each("is not", "isn't", "aren't", "wasn't", "weren't", "ain't", "was never", "is no longer")
  for between in ["", "really", "actually"] {
    expect_to_deny_anything("it {denial} {between} my _")
    for thing in ["my _", "our _", "my lovely _", "my van or my _"] {
      expect_to_be_gone("it {denial} {between} {thing}", belongings)
    }
  }
}

test "a denial of something else before \"my\" leaves it mine" {
  for line in [
    "I'm not sure my wife would agree",
    "I never really see my wife",
    "won't my wife be pleased",
    "the longer my wife waits the less she won't mind",
    "no actually my wife does",
    "I don't see my van or my wife",
  ] {
    expect "{line}: {heard(line)}" == "{line}: +wife"
  }
}

test "to say that money is fine denies that worry alone, wherever it comes in the line" {
  fine = each("money is fine", "money's fine")
  for (frame, hints) in [
    ("_", ""),
    ("the _ these days", ""),
    ("no _", ""),
    ("maybe, but our _, thanks", ""),
    ("I pay rent but _", "+money "),
    ("my wife says _", "+wife "),
    ("_ and so is the dog", "+dog "),
  ] {
    line = frame.replace("_", fine)
    expect "{line}: {heard(line)}" == "{line}: {hints}-money"

    // By README.md's rule, "fine" isn't a word that leaves him sure.
    expect surely_denied(line) == ""
  }
}
