# Notes

## Open questions about the spec
- After one child's death, may he still guess at other children? "A youngster at home" or "your
  children are grown" could be the son or the baby who died (rule 14), so for now he makes no such
  remark, even if I go on to mention a baby.
- After a wife's or a husband's death, may he still fish with "There's a sweetheart" or "Somebody's
  in love with you"? For now he may, since neither is the long partner, and I could have a new love.
- Should "miscarriage" or "stillborn" name a baby? For now each is a death that names nobody. So
  after "I had a miscarriage" he drops whoever I last named, and may still fish for children.
- Is the boss somebody in a remark? For now, "he died" after "That's your boss" is tied to the boss.
- Should two greetings that give nothing away get the same two openers? They go by the greeting's
  letters, so "good job it's dry in here" gets the ride of "Home" only from light 3 on.

## Rules that must always hold
1. He knows only what I've said in the cab. He never sees my character.
2. Once I've denied something, whether he's sure of the denial or not, he never tells me that it's
   so, in a guess, in his reaction to my reply or in the fortune.
3. The closing account lists every guess once, however often he said it, with the answer that I
   gave, and its totals match.
4. He starts with remarks that fit almost anyone, and when he fishes, he picks the remark that
   should teach him the most.
5. When he says that he got something from my own words, I really did say it, earlier in the ride.
6. Every ride ends with a fortune and then the account, whatever I type and whenever I leave.
7. Once I've said outright that I'm single, retired or the like, he never asserts the opposite.
   Going on to deny something else doesn't undo that.
8. The account lists a hit or a miss only for a reply that README.md's rule reads as a yes or a no.
   Where the rule can't tell, he asks again.
9. Once I've told him that I have a partner or a child, he never tells me that I'm single or
   child-free, in a guess or in the fortune.
10. A denial that he isn't sure of only keeps him quiet. It never moves his odds.
11. He never gives me a name, a home town or a trade that I didn't type earlier in the ride.
12. He never asserts one of those that I've denied, or whose person or job I've denied.
13. Asking to hear a remark again never uses up a light, and never changes his later guesses or my
    fortune.
14. Once he's heard that somebody has died, he never speaks of them as living, in a guess, a
    reaction or the fortune.

## Other rules
- A doubt is neither a hit nor a miss. The account lists it as a "maybe", with a total of its own.
- A denial lasts the whole ride, even if I later say the opposite. It covers the remark, every
  situation that the remark stood for, and anything that needs one of those: after "no children"
  there's no daughter either.
- The openers, the revelations and up to four outright deductions are chosen for effect, and not for
  what they'd teach him.
- If a line has no clear answer, or contradicts itself, he asks again at the same light. Its hints
  and denials still count. Even a doubtful denial of his guess contradicts a yes.
- A death contradicts neither a yes nor a no. After a yes it's a hit, and he lets it drop. The "no"
  of "no longer alive" or "no longer with us" doesn't point away from a yes.
- If I ask to hear a remark again, he repeats it, unless what I've said by then rules it out.
- Spaces among the marks that end such a request don't matter: "pardon ?" is one. Any other mark
  makes it an ordinary line: "pardon,", "...what", or "sorry…" with a one-character ellipsis.
- Wording that could be a hint or a denial is taken as a denial. So is an "I wish", an "I want" or a
  "used to".
- Somebody who is named in the same line as a death is doubtfully denied, since he can't tell who
  died. So after "my wife is at a funeral", a later no to having a partner lets him say that I'm
  single. "I have a wife" or "I'm married" in such a line does count for rule 9.
- That goes for any of his words for a person or a pet, whoever's they seem to be: "my kids", "my
  parents", "her dog". It doesn't go for what I am or was: "when I was a child".
- Once a wife, a husband, a partner or being married is named in a line with a death, he asserts no
  spouse, marriage or long partner for the rest of the ride. That moves no odds.
- After the death of a son, a daughter, a baby or a teenager, he makes no remark on children in
  general, such as "a youngster at home". A daughter still comes back after a son has died.
- "I'm a widow" names my spouse, and "nobody died" tells of no death, so neither is tied to his
  remark or to an earlier line. "Thanks boss", "no kids" and "she was a baby" name nobody.
- A line that counts as naming somebody is then my last line that named anybody.
- The death of somebody that he knows by name leaves him any other name: after Rosie's, my daughter
  Kate still comes back.
- "Anniversary" in a line with a death is no hint.
- After a doubtful denial of a child, a partner or work, in any form ("no son", "no wife", "no
  boss"), he doesn't assert child-free, single, retired or out of work either. That ends if, earlier
  or later, I surely deny the same thing or the whole of it, or state that very opposite, in so many
  words or by a yes. "My pension" doesn't state that I'm retired.
- A sure denial cancels a hint of the same thing in its line. A doubtful one leaves the hint to move
  his odds.
- A denial covers the rest of its list, and carries on past an aside: "I don't have a car, a dog or
  kids", "I'm not, sadly, retired". It needs no "not": "far from retired", "debt-free".
- "Not", "isn't", "aren't", "wasn't", "weren't", "ain't", "never" or "no longer" before "my" or
  "our" denies what follows, with or without "really" or "actually" between.
- "Money is fine" or "money's fine" is a doubtful denial of that worry.
- What I ask and then say no to, or take straight back, is denied: "Kids? Nope", "I'm married, just
  kidding".
- So is what I've given up, no longer own or only joked about, a job or a partner that I've left,
  and all of a list that ends in "none of them". To leave somebody somewhere denies nothing: "I left
  the kids with a babysitter".
- "I made Rosie up" or "I made my dog up" denies what "I was joking about" it would.
- To be separated, divorced or widowed rules out a spouse and a long partner, but not a new love.
- To say "I'm single", "I'm retired" and the like denies the opposite, even if it's taken back. The
  like are separated, divorced, widowed, child-free, out of work and self-employed.
- A hint or a yes that gives me a partner or a child counts as telling him, for the whole ride. If
  I've also said that I'm single or child-free, he asserts neither.
- What I say outright that I am or have is a hint even when I go on to deny something else, with or
  without a comma: "I'm single with no kids", "I'm retired with no pension". A denial that comes
  after the very thing it denies is still a denial: "kids aren't for me".
- It's a hint straight after a finished denial too: "I'm not married I'm single", "no mate I'm
  single". A denial that could reach into it is a denial of it: "I don't think I'm married".
- Where he can't tell whether I stated or denied being single, retired or the like, he asserts
  neither that nor its opposite: "I don't drive I'm retired", "never married, single".
- He takes no hint from what may be somebody else's, past, wished for or a figure of speech: "my
  uncle has a dog", "I was married", "I'd like a cat", "thanks boss". "I'm job hunting" is a hint
  of being out of work.
- "Good job" at the start of a sentence or a clause is no hint.
- What I say that I am isn't somebody that I have. "I'm a single mum" hints at a child, "I'm a good
  husband" at a marriage, and "I'm the boss" at nobody.
- A hint waits at least three lights. One that he has no light left for may come back at the curb.
- A name, a home town or a trade is a personal detail. Each comes back once, and waits as any hint
  does. They go ahead of other hints, in the order that I said them.
- A name replaces the plain revelation of its person, and a trade that of earning a living, even if
  I go on to deny it. If he has already made the plain one, it still comes back.
- A trade moves his odds as "I have a job" does, and a name only as its person does. A town moves
  none, and nor does my answer to any of these revelations.
- A no to a personal detail denies it alone. Whatever rules out the person or the job rules out the
  name or the trade.
- He may still fish with "earning a living" after a trade, if that would teach him most (rule 4).
- Two spellings are one detail if they differ only in capitals, accents, hyphens or apostrophes. A
  no to "Max. Your son." leaves a dog called Max, but "not Max" denies both, and so does a line with
  both "Max" and a death.
- A personal detail that's denied in its own line is never taken, so it replaces nothing.
- A yes is contradicted by a denial of the personal detail, or of that very person or the job.
- Of more than three capitalized words, the town is the first three. A manager isn't a trade.
- The ride ends early if the passenger has denied everything that he could say.
- The fortune has up to three facts that he gives at least 60%, then a prophecy on the first
  personal detail that got a yes and is still undenied, if any, and one line that everybody gets.
  The account explains it, but doesn't score it.
- A guess that the passenger walks out on is listed and totaled as unanswered. The end of the input
  is the same as `quit`. So is input that can't be read, and the reason goes to standard error.
- The same words always get the same ride. Only a dealt character is random, and its card is set
  beside his beliefs after the account.
