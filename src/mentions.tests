// The helpers that several parts' tests share, and then the tests of the words that he listens for.
// Each part has its own tests beside it.
import ./conversation { Conversation, Reply }
import ./details { Opener, Probe, name }
import ./lives { Fact }

// What the line denies, and whoever it says has died.
fn Mentions.denied_or_dead(self) -> List<Detail> {
  @denials + @roster.dead().filter(person => not @denials.has(person))
}

// Writes each hint as +name, and whatever is denied or dead as -name.
fn heard(line: Str) -> Text {
  found = in_line(line)
  signed = found.hints.map(hint => "+{name(hint)}")
    + found.denied_or_dead().map(denied => "-{name(denied)}")
  signed.join(" ")
}

fn hinted(line: Str) -> Text { in_line(line).hints.map(hint => name(hint)).join(" ") }

fn surely_denied(line: Str) -> Text {
  in_line(line).sure_denials.map(denied => name(denied)).join(" ")
}

fn rules_out(line: Str, detail: Detail) -> Bool {
  found = in_line(line)
  Conversation.new(Reply { hints: found.hints, denials: found.denied_or_dead() }).has_denied(detail)
}

// Every phrase that gives a hint, with the detail that it hints at.
fn every_cue() -> List<(Text, Detail)> {
  details.all
    .flat_map(detail => cues.for_detail(detail).split(',').map(cue => (Text(cue.trim()), detail)))
    .filter(((cue, _)) => not cue.is_empty())
}

// Puts each cue in place of the _. One with a speaker of its own, as "I work" has, wouldn't fit.
fn expect_to_deny_anything(frame: Str) {
  for (cue, detail) in every_cue() {
    if clauses.contains(clauses.split(cue)[0].words, speakers) { continue }
    line = frame.replace("_", cue)
    if line == "I am child-free" { continue }  // That's a cue itself, whose opposite is a child.
    expect (line, in_line(line).denials.has(detail)) == (line, true)
  }
}

// Puts each thing in place of the _. It has to be denied, and leave no hint to move his odds.
fn expect_to_be_gone(frame: Str, things: Str) {
  for thing in things.words() {
    [detail] = in_line("my {thing}").hints else panic("each is one hint")
    line = frame.replace("_", thing)
    found = in_line(line)
    expect (line, found.denials.has(detail), found.hints.has(detail)) == (line, true, false)
  }
}

const belongings = "job dog cat wife husband girlfriend kids son baby mortgage piano"

// Each of these lists is separated by semicolons.
const ways_i_am = """
  I'm single; I am newly married; I'm retired now; we're childless; I'm self-employed;
  I've been unemployed; I'm a student; I'm unwell; I have a son; I've got two teenagers;
  I have debts; I have my own business; Well I'm still single; I retired last year
  """

const denials_that_run_on = """
  no mate; no I don't; I'm not; not me; I haven't got a cat; I have no pets; I never had one;
  I don't go out much; I don't have to; I used to; no we're not; I'm not worried about the hospital
  """

table Standing | words: Str          | detail: Detail       | lacking: Str {
  single       | "I'm single"        | :fact(:single)       | "a single regret"
  retired      | "I'm retired"       | :fact(:retired)      | "a pension"
  unemployed   | "I'm unemployed"    | :fact(:between_jobs) | "a job interview"
  childless    | "I'm childless"     | :fact(:childless)    | "a child"
  own_boss     | "I'm self-employed" | :fact(:own_boss)     | "a boss"
  separated    | "I'm separated"     | :fact(:heartbroken)  | "a divorce"
}

test heard {
  "yes"                            => ""
  "The airport, to meet my sister" => "+journey +sister"
  "no, but my daughter does"       => "+daughter"
  "I want to go to the airport"    => "+journey"
  "no I have a dog"                => "+dog"
  "I don't like my job"            => "+worn_out"
  "I can't pay the rent"           => "+money"
  "my ex-wife would agree"         => "+former_love"
  "I'll say"                       => ""
  "I'll never tell"                => ""
  "I'm sick of the rain"           => ""
  "I quit my job"                  => "+between_jobs"
  "not really I have two kids"     => "+parent"
  "yes, every single day"          => ""
  "right on the money"             => ""
  "I'm out of a job"               => "+between_jobs"
  "I work for myself"              => "+own_boss"
  "I don't have a mother"          => "-mother"
  "I have a mother"                => "+mother"
  "I'm not a mother"               => "-parent"
}

test "every cue is a hint by itself, and a denial after a negation" {
  for detail in details.all {
    for phrase in cues.for_detail(detail).split(',').filter(phrase => not phrase.is_empty()) {
      is_over = phrase.trim() is "divorced" | "widow" | "widowed" | "widower"
      denials: List<Detail> = if is_over { [:probe(:side_of_bed)] } else { [] }
      found = in_line(phrase)
      expect found.hints == [detail] and found.denials == denials and found.sure_denials == denials
      dead: List<Detail> = if phrase.contains("widow") { [:particular(:marriage)] } else { [] }
      expect found.roster.dead() == dead
      for negated in ["not {phrase}", "I haven't got any {phrase}", "{phrase}? No."] {
        expect in_line(negated).denials.has(detail)
      }
    }
  }
}

table plain_denial(fact: Fact) -> Str {
  :studying        => "I don't study"
  :new_job         => "I'm not new in my job"
  :worn_out        => "my job is not wearing me out"
  :content_at_work => "I'm not happy in my job"
  :own_boss        => "I don't work for myself"
  :between_jobs    => "I'm not out of work"
  :retired         => "I haven't retired"
  :single          => "I'm not single"
  :new_love        => "I'm not in love"
  :settled         => "we're not a happy couple"
  :strained        => "we aren't going through a rough patch"
  :heartbroken     => "there hasn't been a breakup"
  :childless       => "I'm not childless"
  :small_children  => "I don't have a small child"
  :teenagers       => "my kids are not teenagers"
  :grown_children  => "my kids aren't grown"
  :newcomer        => "I haven't just moved here"
  :rooted          => "I didn't grow up here"
  :leaving         => "I'm not planning to move"
  :far_from_home   => "I'm not far from home"
  :money           => "I'm not worried about money"
  :illness         => "I'm not worried about anyone's health"
  :grief           => "I haven't lost anybody"
  :quarrel         => "I haven't fallen out with anybody"
  :decision        => "I have nothing to decide"
  :untroubled      => "I'm not at peace"
}

test "every fact can be denied in plain words" {
  for fact in Fact.all {
    expect in_line(plain_denial(fact)).denials.any(denied => denied.covers().has(fact))
  }
}

table denial_of_opener(opener: Opener) -> Str {
  :self_critic   => "I'm not hard on myself"
  :two_sides     => "I'm never the life of the party"
  :unused_talent => "I have no talents"
  :rehearsing    => "I don't go back over conversations"
  :keepsake      => "I don't have keepsakes"
  :wary          => "I've never trusted anybody"
  :other_road    => "I never wonder what might have been"
}

table denial_of_probe(probe: Probe) -> Str {
  :earning     => "I don't earn a living"
  :sized_up    => "nobody is sizing me up"
  :own_hours   => "I don't set my own hours"
  :proud       => "I'm not proud of what I do"
  :job_ads     => "I haven't been looking at job ads"
  :old_hand    => "I never stuck to one line of work"
  :coupled     => "I'm not with anyone"
  :busy_heart  => "I don't think about love"
  :bruised     => "I've never had my heart broken"
  :side_of_bed => "I don't share a bed"
  :lucky       => "nobody is in love with me"
  :parent      => "I have no offspring"
  :full_house  => "there's no youngster at home"
  :letting_go  => "I never raised anybody"
  :boxes       => "I've had no change of address"
  :back_home   => "I'm not from far away"
  :one_face    => "I don't miss anybody"
  :lying_awake => "I'm not lying awake"
  :unsaid      => "there's nobody I'd like to talk to"
  :bad_news    => "I'm not expecting bad news"
  :beginning   => "I'm not starting anything"
  :ending      => "nothing has ended"
  :tired       => "I'm not sleepy"
  :crossroads  => "I'm not at a crossroads"
  :eggshells   => "I never have to pick my words"
  :meter       => "I'm not watching what I spend"
}

test "every opener and every probe can be denied in plain words" {
  for opener in Opener.all { expect heard(denial_of_opener(opener)) == "-{opener.name}" }
  for probe in Probe.all { expect heard(denial_of_probe(probe)) == "-{probe.name}" }
}

test "a denial counts in another form of the same word" {
  for (cue, detail) in every_cue().filter(((cue, _)) => not cue.contains(" ")) {
    expect (cue, in_line("I haven't any {cue}s").denials.has(detail)) == (cue, true)
  }

  for (form, cue) in [
    ("babies", "baby"),
    ("puppies", "puppy"),
    ("wives", "wife"),
    ("exes", "ex"),
    ("little ones", "little one"),
    ("marry", "married"),
    ("retire", "retired"),
    ("break up", "broke up"),
    ("broken up", "broke up"),
    ("fall out", "fell out"),
    ("lose anyone", "lost anyone"),
    ("lost someone", "lost anyone"),
    ("musical", "music"),
    ("grow up around here", "grew up here"),
    ("travelling", "trip"),
    ("financial", "money"),
  ] {
    expect (form, heard("never {form}")) == (form, heard("never {cue}"))
  }
}

test "every \"n't\" denies what \"not\" does, however its apostrophe is typed" {
  for verb in "do does did have has had is are was were could would should must need".words() {
    for mark in ["'", "’", "‘", "`", "´", "ʼ", "′", "＇", "\"", ";", " ", ""] {
      line = "{verb}n{mark}t married"
      expect (line, heard(line)) == (line, heard("{verb} not married"))
    }
  }
}

test "a line means the same with anything that looks like an apostrophe" {
  for line in "{ways_i_am}; {denials_that_run_on}; I'm a mum; you're single".split(';') {
    for mark in ["’", "‘", "`", "´", "ʼ", "′", "＇"] {
      typed = line.replace("'", mark)
      expect (typed, heard(typed)) == (typed, heard(line))
    }
  }
}

test "to be keen to see somebody is to have them" {
  for keen in ["I can't wait to", "I want to", "I just want to"] {
    for plan in ["see the kids", "get home to the dog", "see the grandchildren"] {
      expect heard("{keen} {plan}") == heard("I'm going to {plan}")
    }

    expect heard("{keen} have kids") == "-parent"
  }
}

test "what only looks like a retraction, a list or a loss denies nothing" {
  for line in [
    "I'm retired, no kidding",
    "I live far from the kids",
    "the kids free me up",
    "I don't have a car, going to work",
    "we passed a park, my wife loves it",
    "Sarah's divorced",
  ] {
    expect (line, in_line(line).denied_or_dead().size) == (line, 0)
  }

  expect not rules_out("I'm not divorced, separated or widowed", :particular(:marriage))
}
