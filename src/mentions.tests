import ./lives { Fact }

fn name(detail: Detail) -> Str {
  match detail {
    :opener(opener) => opener.name
    :probe(probe) => probe.name
    :fact(fact) => fact.name
    :particular(particular) => particular.name
  }
}

// Writes each hint as +name and each denial as -name.
fn heard(line: Str) -> Text {
  found = in_line(line)
  signed = found.hints.map(hint => "+{name(hint)}") + found.denials.map(denied => "-{name(denied)}")
  signed.join(" ")
}

test heard {
  "yes"                                     => ""
  "The airport, to meet my sister"          => "+journey +sister"
  "no, but my daughter does"                => "+daughter"
  "I want to go to the airport"             => "+journey"
  "no I have a dog"                         => "+dog"
  "I don't see my son much"                 => "+son"
  "the kids won't sleep"                    => "+parent"
  "I don't like my job"                     => "+worn_out"
  "I can't pay the rent"                    => "+money"
  "my ex-wife would agree"                  => "+former_love"
  "my sister has kids"                      => "+sister"
  "my friend's dog"                         => ""
  "my dad is ill"                           => "+father +illness"
  "my kids, they don't sleep"               => "+parent"
  "I'll say"                                => ""
  "I'll never tell"                         => ""
  "I'm sick of the rain"                    => ""
  "no kids"                                 => "-parent"
  "I don't think I have a brother"          => "-brother"
  "I'm not married"                         => "-marriage"
  "I have a dog and no cat"                 => "+dog -cat"
  "no cat, but a dog"                       => "+dog -cat"
  "I don't have kids, a dog, or a boss"     => "-parent -dog -boss"
  "no kids and I love my job"               => "+content_at_work -parent"
  "Children? God, no."                      => "-parent"
  "A husband? Never had one."               => "-husband"
  "it's not my mother, it's my father"      => "+father -mother"
  "I wish I had a dog"                      => "-dog"
  "I used to have a cat"                    => "-cat"
  "I'm an only child"                       => "-sister -brother"
  "no pets"                                 => "-dog -cat"
  "no money worries"                        => "-money"
  "I don't work for myself"                 => "-own_boss"
  "I haven't worked in years"               => "-earning"
  "I don't work"                            => "-earning"
  "I have a dog. Well, I don't have a dog." => "-dog"
  "It's my wife. She died in May."          => "+grief -wife"
  "It isn't about the money"                => "-money"
  "My job? I don't have one."               => "-earning"
  "I have 0 kids"                           => "-parent"
  "do I look like I have kids?"             => "-parent"
  "I'm too young to be retired"             => "-retired"
  "my dog isn't real"                       => "-dog"
  "I quit my job"                           => "+between_jobs"
  "not really I have two kids"              => "+parent"
  "nobody died"                             => "-grief"
  "nothing to do with money"                => "-money"
  "the money isn't a problem"               => "-money"
  "I'm not worried about my rent"           => "-money"
  "the dog isn't mine"                      => "-dog"
  "I lied about the dog"                    => "-dog"
  "What dog?"                               => "-dog"
  "my son is no longer with us"             => "-son"
  "my mother isn't on my mind"              => "-mother"
  "yes, every single day"                   => ""
  "right on the money"                      => ""
  "my late husband"                         => "-husband"
}

test "every cue is a hint by itself, and a denial after a negation" {
  for detail in details.all {
    for phrase in cues.for_detail(detail).split(',').filter(phrase => not phrase.is_empty()) {
      expect in_line(phrase) == Mentions { hints: [detail] }
      for negated in ["not {phrase}", "I haven't got any {phrase}", "{phrase}? No."] {
        expect in_line(negated).denials.has(detail)
      }
    }
  }
}

table plain_denial(fact: Fact) -> Str {
  :studying        => "I don't study"
  :new_job         => "I'm not new in my job"
  :worn_out        => "my job is not wearing me out"
  :content_at_work => "I'm not happy in my job"
  :own_boss        => "I don't work for myself"
  :between_jobs    => "I'm not out of work"
  :retired         => "I haven't retired"
  :single          => "I'm not single"
  :new_love        => "I'm not in love"
  :settled         => "we're not a happy couple"
  :strained        => "we aren't going through a rough patch"
  :heartbroken     => "there hasn't been a breakup"
  :childless       => "I'm not childless"
  :small_children  => "I don't have a small child"
  :teenagers       => "my kids are not teenagers"
  :grown_children  => "my kids aren't grown"
  :newcomer        => "I haven't just moved here"
  :rooted          => "I didn't grow up here"
  :leaving         => "I'm not planning to move"
  :far_from_home   => "I'm not far from home"
  :money           => "I'm not worried about money"
  :illness         => "I'm not worried about anyone's health"
  :grief           => "I haven't lost anybody"
  :quarrel         => "I haven't fallen out with anybody"
  :decision        => "I have nothing to decide"
  :untroubled      => "I'm not at peace"
}

test "every fact can be denied in plain words" {
  for fact in Fact.all {
    expect in_line(plain_denial(fact)).denials.any(denied => denied.covers().has(fact))
  }
}
