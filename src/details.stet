// Everything that the driver can assert about a passenger, and how it relates to the facts of a
// life.
import ./lives { Fact }
import ./spelling

pub type Detail =
  | opener(Opener)
  | probe(Probe)
  | fact(Fact)
  | particular(Particular)
  | personal(Personal)

// Remarks that fit almost anyone.
pub type Opener =
  | self_critic
  | two_sides
  | unused_talent
  | rehearsing
  | keepsake
  | wary
  | other_road

// Remarks that sound personal, and are true of anyone who has one of several facts. A vague one
// rings true for a good many other people too.
pub table Probe | is_vague: Bool | facts: [Fact] {
  earning       | false          | [:new_job, :worn_out, :content_at_work, :own_boss]
  sized_up      | true           | [:studying, :new_job, :between_jobs]
  own_hours     | false          | [:own_boss, :between_jobs, :retired]
  proud         | false          | [:content_at_work, :own_boss]
  job_ads       | false          | [:worn_out, :between_jobs]
  old_hand      | true           | [:worn_out, :content_at_work, :retired]
  coupled       | false          | [:new_love, :settled, :strained]
  busy_heart    | false          | [:new_love, :strained, :heartbroken]
  bruised       | false          | [:strained, :heartbroken]
  side_of_bed   | false          | [:settled, :strained]
  lucky         | false          | [:new_love, :settled]
  parent        | false          | [:small_children, :teenagers, :grown_children]
  full_house    | false          | [:small_children, :teenagers]
  letting_go    | false          | [:teenagers, :grown_children]
  boxes         | false          | [:newcomer, :leaving]
  back_home     | false          | [:newcomer, :far_from_home]
  one_face      | true           | [:illness, :grief, :quarrel]
  lying_awake   | true           | [:money, :decision]
  unsaid        | false          | [:grief, :quarrel]
  bad_news      | false          | [:money, :illness]
  beginning     | true           | [:studying, :new_job, :new_love, :newcomer]
  ending        | false          | [:between_jobs, :heartbroken, :grief]
  tired         | true           | [:worn_out, :small_children, :illness]
  crossroads    | true           | [:between_jobs, :leaving, :decision]
  eggshells     | true           | [:strained, :teenagers, :quarrel]
  meter         | true           | [:studying, :between_jobs, :money]
}

// Things that he could never work out, and only knows if the passenger lets them slip. One that
// lists facts can't be true without one of them. A pet counts as a person.
pub table Particular | is_person: Bool | needs: [Fact] {
  daughter           | true            | [:small_children, :teenagers, :grown_children]
  son                | true            | [:small_children, :teenagers, :grown_children]
  grandchild         | true            | [:teenagers, :grown_children]
  wife               | true            | [:settled, :strained]
  husband            | true            | [:settled, :strained]
  marriage           | true            | [:settled, :strained]
  boss               | true            | [:new_job, :worn_out, :content_at_work]
  former_love        | true            | []
  mother             | true            | []
  father             | true            | []
  sister             | true            | []
  brother            | true            | []
  dog                | true            | []
  cat                | true            | []
  hospital           | false           | []
  journey            | false           | []
  music              | false           | []
}

pub fn Particular.has_a_name(self) -> Bool {
  self is :daughter | :son | :wife | :husband | :mother | :father | :sister | :brother | :boss
    | :dog | :cat
}

pub type Kind = name(Particular) | town | trade

// A name, a home town or a trade, as the passenger typed it. `phrase` is the same however it was
// typed, and is what would follow a "not" to deny it: "rosie", "from leeds" or "a nurse".
pub type Personal { pub readonly kind: Kind, pub readonly typed: Text, pub readonly phrase: Text }

pub const town_lead = "from "
pub const trade_lead = "a "

pub fn Personal.new(kind: Kind, typed: Str) -> Personal {
  lead = match kind {
    :name(_) => ""
    :town => town_lead
    :trade => trade_lead
  }

  Personal { kind, typed, phrase: lead + spelling.key(typed) }
}

// What's left without the personal touch: the person who has the name, or the job.
pub fn Personal.plain(self) -> Detail? {
  match @kind {
    :name(person) => :particular(person)
    :town => none
    :trade => :probe(:earning)
  }
}

// "Biscuit" and "biscuit" are one dog.
pub fn Detail.is_same_as(self, other: Detail) -> Bool {
  match (self, other) {
    (:personal(mine), :personal(theirs)) =>
      mine.kind == theirs.kind and mine.phrase == theirs.phrase
    else => self == other
  }
}

// The detail is false unless one of these facts holds. If there are none, it could be true of
// anyone.
pub fn Detail.needs(self) -> List<Fact> {
  match self {
    :opener(_) => []
    :probe(probe) => copy probe.facts
    :fact(fact) => [fact]
    :particular(particular) => copy particular.needs
    :personal(personal) => match personal.kind {
      :name(person) => copy person.needs
      :town => []
      :trade => copy Probe.earning.facts
    }
  }
}

// Any one of these facts makes the detail true, so to deny it is to deny them all. A particular has
// none: someone who has no daughter may still have a son.
pub fn Detail.covers(self) -> List<Fact> {
  match self {
    :opener(_) | :particular(_) | :personal(_) => []
    :probe(probe) => copy probe.facts
    :fact(fact) => [fact]
  }
}

// Some details take another for granted: there's no wife without a marriage.
pub table Detail.premise(self) -> Detail? {
  :particular(:wife | :husband) => :particular(:marriage)
  :fact(:heartbroken)           => :particular(:former_love)
  else                          => none
}

// Some details are denials in themselves: "I'm single" says that there's no partner.
pub table Detail.opposite(self) -> Detail? {
  :fact(:single)                          => :probe(:coupled)
  :fact(:heartbroken)                     => :probe(:side_of_bed)
  :fact(:childless)                       => :probe(:parent)
  :fact(:retired) or :fact(:between_jobs) => :probe(:earning)
  :fact(:own_boss)                        => :particular(:boss)
  else                                    => none
}

// What a passenger either has or lacks. `whole` asserts it in any form, and `lacks` are the ways to
// be without it.
pub table Tie | whole: Probe | lacks: [Fact] {
  partner     | :coupled     | [:single]
  child       | :parent      | [:childless]
  job         | :earning     | [:retired, :between_jobs]
}

// What the passenger must have for this to be true: a wife is a partner, and a boss means a job.
pub fn Detail.tie(self) -> Tie? {
  needs = @needs()
  if needs.is_empty() { return none }
  Tie.all.first_where(tie => needs.all(fact => tie.whole.facts.has(fact)))
}

// Whether this is a person or a pet, which is to say that one of his words for them hints at it.
pub table Detail.is_person(self) -> Bool {
  :particular(particular) => particular.is_person
  :probe(:coupled | :parent) or :fact(:small_children | :teenagers) => true
  else                    => false
}

// The person or pet that this is about. A shared bed is about a partner, and a youngster at home
// about a child.
pub fn Detail.person(self) -> Detail? {
  if @is_person() { return self }
  if self is :personal(_) { return none }
  match @tie() {
    :partner => :probe(:coupled)
    :child => :probe(:parent)
    :job | none => none
  }
}

// To have one of these isn't to have it on your mind, which is what he'd assert.
pub table Detail.is_concern(self) -> Bool {
  :particular(particular) => not particular.is_person
  :fact(fact)             => fact.facet is :worry
  else                    => false
}

// Whether this could be about somebody who has died, under another name. A new love isn't my late
// wife, and my daughter isn't my late son, but "a youngster at home" could be him.
pub fn Detail.could_be(self, dead: Detail) -> Bool {
  @tie() == dead.tie() and match dead.tie() {
    :partner => not @needs().has(:new_love)
    :child => self is :probe(_) | :fact(_) and dead is not :particular(:grandchild)
    :job | none => false
  }
}

// What the passenger denies by saying that this is so.
pub fn Detail.rules_out(self) -> Detail? {
  match @tie() {
    :partner => :fact(:single)
    :child => :fact(:childless)
    :job | none => @opposite()
  }
}

// All but the personal details, which only the passenger can supply.
pub const all: List<Detail> = Opener.all.map(opener => Detail.opener(opener))
  + Probe.all.map(probe => Detail.probe(probe))
  + Fact.all.map(fact => Detail.fact(fact))
  + Particular.all.map(particular => Detail.particular(particular))
