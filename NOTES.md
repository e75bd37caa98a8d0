# Notes

These rules go by what he hears. He can mishear me, and README.md gives those limits. So here an
answer, a hint, a denial or a death means one that he took as such, and an example stands for its
own wording.

## Rules that must always hold
1. He knows only what I've said in the cab. He never sees my character.
2. Once I've denied something, surely or doubtfully, he never tells me that it's so, in a guess, a
   reaction or the fortune. That goes for a name, a home town or a trade too, and for one whose
   person or job I've denied. A doubtful denial only keeps him quiet, and never moves his odds.
3. He never asserts the opposite once I've said outright that I'm single, retired or the like, or
   told him that I have a partner or a child. Going on to deny something else doesn't undo that.
4. Once he's heard that somebody has died, he never speaks of them as living, in a guess, a reaction
   or the fortune.
5. Any words that he quotes as mine, and any name, home town or trade that he gives me, are ones
   that I typed earlier in the ride. A hint that he credits to those words came from them.
6. He starts with remarks that fit almost anyone, and when he fishes, he picks the remark that
   should teach him the most.
7. Asking to hear a remark again never uses up a light, and never changes his later guesses or my
   fortune.
8. Every ride ends with a fortune and then the account, whatever I type and whenever I leave.
9. The account lists every guess once, however often he said it, with the answer that I gave, and
   its totals match. It lists a hit or a miss only for a reply that README.md's rule reads as a yes
   or a no.

## Other rules

### The ride
- The same words always get the same ride. Only a dealt character is random, and its card is set
  beside his beliefs after the account.
- The two openers go by the greeting's letters, so two greetings that give nothing away may share a
  ride only from light 3 on.
- The openers, the revelations and up to four outright deductions are chosen for effect, and not for
  what they'd teach him.
- The ride ends early if I've denied everything that he could say.
- The fortune has up to three facts that he gives at least 60%, then any prophecy on a personal
  detail, and one line that everybody gets. The account explains it, but doesn't score it.
- The end of the input is the same as `quit`. So is input that can't be read, and the reason goes to
  standard error.

### Answers
- A doubt is neither a hit nor a miss. The account lists and totals it as a "maybe", and a guess
  that I walk out on as unanswered.
- When he asks again, it's at the same light, and the line's hints and denials still count.
- A yes is contradicted by a denial of the very thing that he guessed, even a doubtful one. For a
  name or a trade, that includes its very person or the job. He then asks again.
- Spaces among the marks that end a pardon don't matter: "pardon ?" is one. Any other mark makes it
  an ordinary line: "pardon,", "...what", or "sorry…" with a one-character ellipsis.

### Hints
- A hint waits at least three lights. One that he has no light left for may come back at the curb.
- He takes no hint from what he can tell may be somebody else's, past, wished for or a figure of
  speech: "my uncle has a dog", "I was married", "I'd like a cat", "thanks boss", or "good job" at
  the start of a sentence or a clause. "I'm job hunting" is a hint of being out of work.
- What I say that I am isn't somebody that I have. "I'm a single mum" hints at a child, "I'm a good
  husband" at a marriage, and "I'm the boss" at nobody.
- What I say outright that I am or have is a hint even beside a denial of something else, with or
  without a comma: "I'm single with no kids", "I'm retired with no pension", "I'm not married I'm
  single", "no mate I'm single".

### What counts as a denial
- Wording that he could read as a hint or as a denial is a denial. So is an "I wish", an "I want" or
  a "used to".
- A denial can reach into an "I'm" ("I don't think I'm married"), or come after the very thing that
  it denies ("kids aren't for me"). It covers the rest of a plain list ("I don't have a car, a dog
  or kids"), and carries on past a simple aside ("I'm not, sadly, retired").
- It needs no "not": "far from retired", "debt-free". "Money is fine" or "money's fine" is a
  doubtful denial of that worry.
- "Not", "isn't", "aren't", "wasn't", "weren't", "ain't", "never" or "no longer" before "my" or
  "our" denies what follows, with or without "really" or "actually" between.
- I can deny something by taking it straight back: "Kids? Nope", "I'm married, just kidding", "I was
  joking about my dog", "I made my dog up", or a list that ends in "none of them".
- What I "gave up" or "no longer own" is denied, and so is a job or a partner that I "left". To
  leave somebody somewhere denies nothing: "I left the kids with a babysitter".

### What a denial rules out
- A denial lasts the whole ride, even if I later say the opposite. It covers the remark, every
  situation that the remark stood for, and anything that needs one of those.
- A sure denial cancels a hint of the same thing in its line. A doubtful one leaves the hint to move
  his odds.
- A doubtful denial of a child, a partner or work, in any form ("no son", "no wife", "no boss"),
  rules out the opposite too. That ends if, earlier or later, I surely deny the same thing or the
  whole of it, or state that very opposite, in so many words or by a yes. "My pension" only hints
  that I'm retired, so it doesn't end that.
- To say that I'm single, retired, child-free, out of work or self-employed denies the opposite,
  even if it's taken back. "I'm separated", "I'm divorced" or "I'm widowed" likewise rules out a
  spouse and a long partner, but not a new love. Where he can't tell whether I stated or denied it,
  he asserts neither that nor its opposite: "I don't drive I'm retired", "never married, single".
- A hint or a yes that gives me a partner or a child counts as telling him, for the whole ride. If
  I've also said that I'm single or child-free, he asserts neither.

### Personal details
- A personal detail waits as any hint does. They go ahead of other hints, in the order that I said
  them.
- A name replaces the plain revelation of its person, and a trade that of earning a living, even if
  I deny it in a later line. One that's denied in its own line is never taken, so it replaces
  nothing. If he has already made the plain revelation, the detail still comes back.
- He may still fish with "earning a living" after a trade, if that would teach him most (rule 6).
- A trade moves his odds as "I have a job" does, and a name only as its person does. A town moves
  none.
- A no to a personal detail denies it alone, so a no to "Max. Your son." leaves a dog called Max.
  "Not Max" denies both, and so does a line with both "Max" and a death. Whatever rules out the
  person or the job rules out the name or the trade.
- Two spellings are one detail if they differ only in capitals, accents or apostrophes, or if one
  has a hyphen where the other has a space.
- Of more than three capitalized words, the town is the first three. A manager isn't a trade.

### Deaths
- In a line with a death, any of his words for a person or a pet names somebody, whoever's they seem
  to be: "my kids", "my parents", "her dog". Being married names my spouse, and so does "I'm a
  widow". What I am or was names nobody ("when I was a child"), and "anniversary" is no hint there.
- Whoever is named there counts as doubtfully denied. So after "my wife is at a funeral", a later no
  to having a partner lets him say that I'm single. "I have a wife" or "I'm married" in such a line
  does count for rule 3.
- When he ties a death to his remark or to an earlier line, "thanks boss", "no kids" and "she was a
  baby" don't count as naming anybody. A line that counts as naming somebody is then my last line
  that named anybody. "Nobody died" tells of no death, so it's tied to nothing.
- The death of somebody that he knows by name leaves him any other name: after Rosie's, my daughter
  Kate still comes back.
- A death contradicts neither a yes nor a no. After a yes it's a hit, and he lets it drop. The "no"
  of "no longer alive" or "no longer with us" doesn't point away from a yes.
