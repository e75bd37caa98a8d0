import ./details
import ./wording

test "he never uses the same line or the same excuse for two details" {
  scripts = (details.all + wording.personal_samples).map(detail => for_detail(detail))
  expect Set.of(scripts.map(script => "{script.line}")).size == scripts.size
  expect Set.of(scripts.map(script => "{script.recovery}")).size == scripts.size
}

// The words that make each line assert its detail.
table gist_of_probe(probe: Probe) -> Str {
  :earning     => "earning a living"
  :sized_up    => "sized up"
  :own_hours   => "yours to arrange"
  :proud       => "proud of"
  :job_ads     => "job ads"
  :old_hand    => "one line of work"
  :coupled     => "sweetheart"
  :busy_heart  => "more to think about"
  :bruised     => "bruise"
  :side_of_bed => "shared a bed"
  :lucky       => "in love with you"
  :parent      => "child of your own"
  :full_house  => "youngster at home"
  :letting_go  => "you raised"
  :boxes       => "change of address"
  :back_home   => "back home"
  :one_face    => "one face"
  :lying_awake => "lie awake"
  :unsaid      => "like to talk to"
  :bad_news    => "bad news"
  :beginning   => "start of something"
  :ending      => "has ended"
  :tired       => "You're tired"
  :crossroads  => "year from now"
  :eggshells   => "pick your words"
  :meter       => "what you spend"
}

table gist_of_fact(fact: Fact) -> Str {
  :studying        => "a student"
  :new_job         => "new in your job"
  :worn_out        => "takes more out of you"
  :content_at_work => "like your work"
  :own_boss        => "work for yourself"
  :between_jobs    => "between jobs"
  :retired         => "retired"
  :single          => "on your own"
  :new_love        => "somebody new"
  :settled         => "same person for years"
  :strained        => "hard going"
  :heartbroken     => "breakup"
  :childless       => "child-free"
  :small_children  => "little one"
  :teenagers       => "teenager"
  :grown_children  => "children are grown"
  :newcomer        => "just moved here"
  :rooted          => "grew up around here"
  :leaving         => "move away"
  :far_from_home   => "a long way off"
  :money           => "money"
  :illness         => "health"
  :grief           => "lost somebody"
  :quarrel         => "fallen out"
  :decision        => "decision"
  :untroubled      => "at peace"
}

table gist_of_particular(particular: Particular) -> Str {
  :daughter    => "Your daughter"
  :son         => "Your son"
  :grandchild  => "grandchild"
  :wife        => "Your wife"
  :husband     => "Your husband"
  :marriage    => "married"
  :boss        => "your boss"
  :former_love => "An ex"
  :mother      => "Your mother"
  :father      => "Your father"
  :sister      => "sister"
  :brother     => "brother"
  :dog         => "a dog"
  :cat         => "a cat"
  :hospital    => "hospital"
  :journey     => "journey"
  :music       => "Music's"
}

test "each detail is asserted by its own line, and by no other" {
  for detail in details.all {
    gist = match detail {
      :opener(_) | :personal(_) => continue
      :probe(probe) => gist_of_probe(probe)
      :fact(fact) => gist_of_fact(fact)
      :particular(particular) => gist_of_particular(particular)
    }

    expect details.all.filter(other => for_detail(other).line.contains(gist)) == [detail]
  }
}

test "no line names anything that could be denied without its own detail" {
  for detail in details.all + wording.personal_samples {
    wording.expect_to_assert_only(detail, for_detail(detail).line)
  }
}

test "he keeps my spelling, but gives a name its capital" {
  for (kind, typed, ending) in [
    (details.Kind.name(:daughter), "Rosie", "I'm getting an R... Rosie. Your daughter."),
    (:name(:dog), "biscuit", "a B... Biscuit. Your dog."),
    (:name(:cat), "éclair", "an É... Éclair. Your cat."),
    (:name(:boss), "McDonald", "an M... McDonald. Your boss."),
    (:town, "New York", "an N on it... New York. That's where you're from."),
    (:trade, "nurse", "... You're a nurse."),
    (:trade, "Engineer", "... You're an Engineer."),
  ] {
    expect for_personal(Personal.new(kind, typed)).line.ends_with(ending)
  }
}
