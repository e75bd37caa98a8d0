// The words that the driver listens for. They're written as `clauses.split` leaves them: in lower
// case, with no apostrophes or hyphens.
import ./details { Detail }

pub table for_detail(detail: Detail) -> Str {
  :particular(:daughter)    => "daughter, daughters, my little girl, my girls"
  :particular(:son)         => "son, sons, my little boy, my boys"
  :particular(:grandchild)  => """
    grandchild, grandchildren, grandkid, grandkids, grandson, grandsons, granddaughter,
    granddaughters
    """
  :particular(:wife)        => "wife, wifes"
  :particular(:husband)     => "husband, husbands, hubby"
  :particular(:marriage)    => "married, marriage, spouse"
  :particular(:boss)        => "boss, manager"
  :particular(:former_love) => """
    ex, exs, ex wife, ex husband, ex girlfriend, ex boyfriend, ex partner, divorced
    """
  :particular(:mother)      => """
    mother, mothers, mom, moms, mum, mums, have a mother, have a mom, have a mum, got a mother,
    got a mom, got a mum
    """
  :particular(:father)      => """
    father, fathers, dad, dads, have a father, have a dad, got a father, got a dad
    """
  :particular(:sister)      => "sister, sisters"
  :particular(:brother)     => "brother, brothers"
  :particular(:dog)         => "dog, dogs, puppy"
  :particular(:cat)         => "cat, cats, kitten"
  :particular(:hospital)    => "hospital, clinic, surgery"
  :particular(:journey)     => "airport, flight, trip, vacation, holiday"
  :particular(:music)       => "music, band, choir, concert, gig, guitar, piano, violin"
  :probe(:earning)          => "job, employed, working, at work, to work, from work, i work, office"
  :probe(:coupled)          => """
    partner, girlfriend, boyfriend, fiance, fiancee, fiancé, fiancée, sweetheart, relationship,
    seeing anyone, seeing anybody, seeing someone, seeing somebody
    """
  :probe(:parent)           => """
    kid, kids, child, children, a parent, a mother, a mom, a mum, a father, a dad
    """
  :probe(:proud)            => "proud of my job, proud of my work, proud of what i do"
  :probe(:tired)            => "tired, exhausted"
  :probe(:lying_awake)      => "lie awake, cant sleep, insomnia"
  :probe(:boxes)            => "moving, moved"
  :fact(:studying)          => "student, studying, exam, exams, thesis, campus, lecture, lectures"
  :fact(:new_job)           => "new job, new in my job, new at work"
  :fact(:worn_out)          => "hate my job, cant stand my job, dont like my job, burned out, burnt out"
  :fact(:content_at_work)   => "love my job, love my work, like my job, like my work"
  :fact(:own_boss)          => """
    self employed, freelance, freelancer, own business, own boss, work for myself, i work for myself
    """
  :fact(:between_jobs)      => """
    unemployed, out of work, between jobs, laid off, lost my job, looking for a job,
    looking for work, need a job, job hunting, job interview, quit my job, out of a job, jobless
    """
  :fact(:retired)           => "retired, pension, pensioner"
  :fact(:single)            => "single"
  :fact(:new_love)          => "a date, new girlfriend, new boyfriend, new partner, met someone"
  :fact(:settled)           => "anniversary, happily married"
  :fact(:strained)          => "rough patch, on the rocks"
  :fact(:heartbroken)       => "breakup, broke up, split up, dumped, left me, divorce, separated"
  :fact(:childless)         => "childless, child free, childfree"
  :fact(:small_children)    => "baby, toddler, newborn, daycare, babysitter, small child, little one"
  :fact(:teenagers)         => "teenager, teenagers, teenage, teen, teens"
  :fact(:grown_children)    => "empty nest, all grown up"
  :fact(:newcomer)          => "just moved, new here, new in town, new to the city"
  :fact(:rooted)            => "born here, grew up here, from here, from around here, here all my life"
  :fact(:leaving)           => "moving away, moving abroad, emigrating, leaving town"
  :fact(:far_from_home)     => "homesick, back home in, grew up abroad"
  :fact(:money)             => """
    money, rent, debt, debts, bills, mortgage, im broke, cant afford, cant pay, no money,
    dont have any money
    """
  :fact(:illness)           => """
    is ill, been ill, very ill, illness, is sick, been sick, unwell, cancer, diagnosis, diagnosed
    """
  :fact(:grief)             => "died, passed away, funeral, grieving, widow, widowed, widower"
  :fact(:quarrel)           => "fell out, fallen out, falling out, not speaking, argument"
  :fact(:decision)          => "decision, decisions, decide, cant decide, dilemma"
  else                      => ""
}

// Words that are too loose to take as a hint, but make a denial when they're negated. Every
// opener and probe needs a row, so that a new one can't be left with no way to deny it.
pub table for_denial(detail: Detail) -> Str {
  :opener(:self_critic)                        => "hard on myself, harder on myself, self critical"
  :opener(:two_sides)                          => "life of the party, life of a room, life and soul"
  :opener(:unused_talent)                      => "talent, talented"
  :opener(:rehearsing)                         => "over conversations, replay conversations"
  :opener(:keepsake)                           => "keepsake, sentimental"
  :opener(:wary)                               => "trusted, betrayed"
  :opener(:other_road)                         => "wonder what, look back"
  :probe(:earning)                             => "earn a living, earning, have work, in work"
  :probe(:sized_up)                            => "sized up, sizing me up"
  :probe(:own_hours)                           => "my own hours"
  :probe(:job_ads)                             => "job ad, job advert"
  :probe(:old_hand)                            => "line of work"
  :probe(:coupled)                             => "dating, a couple, with anyone, with anybody, gf, bf"
  :probe(:busy_heart)                          => "think about love, thinking about love"
  :probe(:bruised)                             => "had my heart broken, heartbreak"
  :probe(:side_of_bed)                         => "share a bed, shared a bed"
  :probe(:lucky)                               => "in love"
  :probe(:parent)                              => "a family, offspring"
  :probe(:full_house)                          => "youngster"
  :probe(:letting_go)                          => "raised anyone, raised anybody"
  :probe(:boxes)                               => "change of address"
  :probe(:back_home)                           => "from far away"
  :probe(:one_face)                            => "miss anyone, miss anybody"
  :probe(:lying_awake)                         => "lying awake, lose sleep"
  :probe(:unsaid)                              => "like to talk to"
  :probe(:bad_news)                            => "bad news"
  :probe(:beginning)                           => "starting anything, start of anything"
  :probe(:ending)                              => "has ended"
  :probe(:tired)                               => "sleepy"
  :probe(:crossroads)                          => "crossroads"
  :probe(:eggshells)                           => "pick my words, eggshells"
  :probe(:meter)                               => "what i spend, at the meter"
  :fact(:studying)                             => "study, in school, in college, at college, at university"
  :fact(:worn_out)                             => "wearing me out, worn out"
  :fact(:content_at_work)                      => "happy in my job, happy at work"
  :fact(:retired)                              => "retire"
  :fact(:new_love)                             => "anyone new, anybody new"
  :fact(:settled)                              => "happy couple"
  :fact(:heartbroken)                          => "break up, broken up, heartbroken"
  :fact(:small_children)                       => "babies"
  :fact(:grown_children)                       => "grown"
  :fact(:newcomer)                             => "new around here, move here"
  :fact(:rooted)                               => """
    grow up here, grow up around here, born around here, where i grew up, local
    """
  :fact(:leaving)                              => "to move, leaving"
  :fact(:far_from_home)                        => "far from home, from abroad"
  :fact(:money)                                => "financial, finances, short of cash"
  :fact(:illness)                              => "ill, sick, health"
  :fact(:grief)                                => """
    lost anyone, lost anybody, lost someone, lost somebody, lose anyone, lose anybody, mourning
    """
  :fact(:quarrel)                              => "quarrel, arguing, fighting, fall out"
  :fact(:untroubled)                           => "at peace"
  :particular(:daughter)                       => "little girl"
  :particular(:son)                            => "little boy"
  :particular(:wife)                           => "wives, missus"
  :particular(:marriage)                       => "marry"
  :particular(:former_love)                    => "exes"
  :particular(:dog)                            => "puppies"
  :particular(:journey)                        => "journey, traveling, travelling"
  :particular(:music)                          => "musical"

  // These are denied by their cues alone.
  :probe(:proud) or :fact(_) or :particular(_) => ""

  // And these by the passenger's own words for them.
  :personal(_)                                 => ""
}

// Words that deny several details at once. Some are denials as they stand, and the rest become
// denials when they're negated.
pub table Group | needs_negating: Bool | phrases: Str                 | members: [Detail] {
  pets          | true                 | "pet, pets, animals"         | [:particular(:dog), :particular(:cat)]
  siblings      | true                 | "sibling, siblings"          | [:particular(:sister), :particular(:brother)]
  parents       | true                 | "parents"                    | [:particular(:mother), :particular(:father)]
  only_child    | false                | "only child"                 | [:particular(:sister), :particular(:brother)]
  alone         | false                | "live alone, live on my own" | [:probe(:full_house), :probe(:side_of_bed)]
  unmarried     | false                | "unmarried"                  | [:particular(:marriage)]
  idle          | false                | "dont work, do not work, havent worked, no longer work, no work" | [:probe(:earning)]
  employee      | false                | "dont work for myself"       | [:fact(:own_boss)]
  solvent       | false                | "no money worries, no money problems, im not broke" | [:fact(:money)]
  comfortable   | false                | "money is fine, moneys fine, no money is fine, no moneys fine" | [:fact(:money)]
}

// None of these has a cue in it, so a trade tells him of nothing but a job.
pub const trades = """
  accountant, actor, actress, analyst, architect, artist, baker, banker, barber, barista, barrister,
  bartender, bricklayer, builder, bus driver, butcher, cab driver, cabbie, care worker, carer,
  caretaker, carpenter, cashier, chef, chemist, civil servant, cleaner, clerk, consultant, cook,
  courier, decorator, delivery driver, dentist, designer, developer, doctor, driver, editor,
  electrician, engineer, estate agent, farmer, firefighter, fireman, fisherman, florist, gardener,
  graphic designer, hairdresser, janitor, joiner, journalist, lawyer, lecturer, librarian, lorry
  driver, mechanic, midwife, musician, nanny, nurse, optician, painter, paramedic, pharmacist,
  photographer, physiotherapist, pilot, plasterer, plumber, police officer, policeman, policewoman,
  postman, priest, professor, programmer, psychologist, receptionist, roofer, sailor, salesman,
  saleswoman, school teacher, scientist, secretary, security guard, shop assistant, shopkeeper,
  social worker, software developer, software engineer, soldier, solicitor, surgeon, tailor, taxi
  driver, teacher, technician, therapist, translator, truck driver, vet, waiter, waitress, welder,
  writer
  """

// To wish for something, or to have had it once, is also to be without it.
pub const negations = """
  no, not, never, none, nor, neither, nobody, nobodys, nothing, without, zero, 0, dont, doesnt,
  didnt, havent, hasnt, hadnt, isnt, arent, wasnt, werent, aint, cant, cannot, couldnt, wont,
  wouldnt, shouldnt, mustnt, neednt, wish, want, wanted, used to, too young, too old, do i look
  """

// These deny only the cue that comes straight after them.
pub const denials_before = """
  far from, nowhere near, hardly, non, yet to, yet to be, yet to have, yet to get, lied about,
  lying about, joking about, kidding about, wrong about
  """

// And these deny the one straight before them.
pub const denials_after = "isnt mine, arent mine, is not mine, are not mine"

// Whoever is named alongside one of these may be gone. README.md lists them.
pub const deaths = """
  died, dead, death, passed away, funeral, widow, widowed, widower, my late, our late, lost my,
  lost our, no longer with us, passed, was killed, deceased, lost the baby, lost a baby,
  lost the child, lost a child, miscarriage, stillborn, buried my, buried our, no longer alive,
  put to sleep
  """

// Nobody has died in these.
pub const mock_deaths = """
  {idioms}, passed the, passed my, passed his, passed her, passed it, lost my job, lost my keys,
  lost my phone, lost my way, dead right, dead wrong, dead tired, dead end, i passed, we passed,
  time has passed
  """

// Each of these is a cue, and also says that a marriage is over.
pub const ended_marriages = "divorced, widow, widowed, widower"

pub const no_deaths = """
  nobody died, nobody has died, nobodys died, no one died, no one has died, not dead, not widowed,
  not a widow, not a widower, isnt dead, arent dead, hasnt died
  """

// Whoever is named alongside one of these may never have been there.
pub const disownings = """
  not real, isnt real, doesnt exist, not mine, isnt mine, arent mine, lied about, made up,
  not on my mind, isnt on my mind
  """

// These cues point to a detail that can be true without them.
pub const trappings = """
  pension, exam, exams, thesis, campus, lecture, lectures, office, at work, to work, from work,
  looking for a job, looking for work, need a job, job hunting, job interview, divorce, daycare,
  babysitter, rent, mortgage
  """

// These contain a cue, and give nothing away.
pub const idioms = """
  every single, single day, single thing, on the money, son of a, oh brother, hot dog, working on it,
  want to go, want to get to, mother in law, father in law, sister in law, brother in law,
  son in law, daughter in law, mother of god, mother nature, mother tongue, mums the word,
  father christmas, business partner, dog person, cat person, dog lover, cat lover, dog walker,
  dog tired, single ticket, single malt, post office, pension plan, pension fund, phone died,
  battery died, car died, rubber band, flight of stairs, far from here, home from here,
  left me cold, you decide, want to see, want to get home, cant wait to see, cant wait to get home,
  into a pension, miles from here, minutes from here, away from here
  """
