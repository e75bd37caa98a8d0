# Reviews
Bugs 1, 9 and 10 are fixed, and so are the cases below that say so. All the rest are still open.

## 2027-01-08, at 94adf55
I tried about 270 wordings of denials, answers, names, towns and trades in the built program, and
denials and pardons spread over several lines. These found nothing wrong:
- 2,000 random rides with odd Unicode and control characters, each with and without pardons. None
  crashed, the totals always matched, and no pardon changed a guess or the fortune.
- 17 very long lines, of up to 490 KB. The slowest ride took 1.8 s.
- The program piped into itself, CRLF line ends, and input that stops partway through a line.

### Bugs, worst first
Each input is the lines typed after the menu, with ` / ` between them. To run the first:
```sh
printf '%s\n' 1 "He's no longer my husband" m m | tmp/main
```

**1. He takes a flat denial for a hint, and asserts the very thing.** Fixed.
- Input: `He's no longer my husband` / `m` / `m`.
- Right: he never says that I have a husband (SPEC.md, rule 2). `He's not my husband any more` works.
- Seen: light 3 is "There's a man whose key you know by the sound. Your husband." The account says
  "You told me yourself", against rule 5, and the fortune bets on "a long, happy couple".
- Likewise `She was never my wife`, `She's not really my wife`, `She's not actually my daughter`,
  `He isn't really my son`, `She is no longer my girlfriend` and `It's no longer my job`.

**2. A denial is turned round by some asides, and by a colon before its list.**
- Input: `I'm not, and never was, married` / `m` / `m`.
- Right: no marriage. NOTES.md says that a denial "covers the rest of its list, and carries on past
  an aside". `I am not and never have been married` works.
- Seen: light 3 ends "You're married.", and the account says "You told me yourself".
- Likewise `I don't, and never will, have kids` gets "a child of your own", and `I don't (and never
  did) have a dog` gets "You have a dog." Over a ride of maybes, `I don't have any of these: a wife,
  kids, a dog` gets all three.

**3. A pardon repeats a remark that I've just denied, if I didn't name the thing.**
- Input: `Home to my dog` / `m` / `m` / `I don't have one` / `pardon`.
- Right: the line about the engine, as after `I have no dog`. README.md says "If you've denied the
  remark since he made it ... he won't repeat it", and rule 2 says the same.
- Seen: he says "You have a dog." again.
- Likewise `That's not her name` after "Rosie. Your daughter." And after "Your wife.", `I haven't got
  one` / `maybe` has him stand by it: "It's faint for me too. The true ones often are."

**4. He tells the divorced that they're married.**
- Input: `My wife divorced me` / `m` / `m`.
- Right: no wife. NOTES.md says that to be divorced "rules out a spouse and a long partner".
  `I divorced my wife` and `My wife left me` work.
- Seen: light 3 ends "Your wife." The fortune has "After all these years, that person of yours has
  one story left".
- Likewise `My marriage is over` and `My marriage ended` get "You're married."

**5. "Never" makes him surer of a past that it denies.**
- Input: `I've never been in a relationship`, and then `m` at all 16 lights.
- Right: no breakup, since there was nothing to break up (rule 2).
- Seen: light 16 is "There's been a breakup", and the fortune bets on it. He gives it 64% against a
  stranger's 11%, "mostly for what you said as you got in and at light 10".

**6. Having had no father is taken as having no children.**
- Input: `I never had a dad` / `quit`.
- Right: it denies a father, and says nothing about children, as `I don't have a dad` does.
- Seen: the fortune says "You've no children to leave it to", at 97%, "mostly for what you said as
  you got in". Likewise `I've never had a mother`.

**7. A yes that contradicts itself is scored as a hit.**
- Input: `Home to my daughter` / `m` / `m` / `Yeah, I have no kids`.
- Right: he asks again. NOTES.md says "Even a doubtful denial of his guess contradicts a yes", and
  that after "no children" there's no daughter. `Yes, I have no wife` to "Your wife." works.
- Seen: he takes it as denied ("Fair enough. I'll say no more about that one."), and yet the account
  lists light 3 as a HIT.
- Likewise `Yes, I'm not married` to "Your wife.", and `Yes, I'm retired` to "earning a living".

**8. He asserts what I took straight back, or said was over.**
- Input: `I have a dog. Not really.` / `m` / `m`.
- Right: no dog. NOTES.md says that what I "take straight back" or have "given up" is denied.
  `I'm a nurse. Not really.` works.
- Seen: light 3 ends "You have a dog." So it does after `I have a dog. That's a lie.`
- Likewise `I stopped working` gets "Most of your week goes on earning a living.", and `I've stopped
  studying` gets "You're a student."

### For the owner to decide
These fall in gaps that README.md or NOTES.md names, but could hurt a player.
- **A death in a later line isn't tied to anybody.** With `My husband Bill loved this road` / `m` /
  `m` / `Yes. He died last year` / `quit`, the death is my very reply to "Bill. Your husband." The
  fortune still says "Keep an eye on Bill. There's a surprise coming from that quarter", and that
  "that person of yours has one story left". This was the most hurtful thing that I saw.
  **Fixed,** within the limit that README.md gives.
- **A death in other words is missed, even in its own line.** `I buried my husband last week` and
  `My wife's no longer alive` get the spouse back, and a bet on "a long, happy couple". `My dog was
  put to sleep` gets "You have a dog." **Fixed** for these, and the rest of README.md's list.
- **A denied hint keeps its weight.** After `Home to my wife` and then a no to "Your wife.", the
  fortune still bets on "a long, happy couple", on the strength of that hint alone.
- **The first answer wins.** `Absolutely, positively not`, `Yes, but no`, `Yes. Just kidding` and
  `Right, turn left here` are each a HIT.
- **A form is taken whoever it's about.** `People think I'm a doctor`, `I'm a vet student` and
  `Dave said "I'm from Leeds"` come back as my trade or town. `My wife is called away` gets "Away.
  Your wife."
- **A word is taken whatever is said of it.** `I'm out of debt` gets a bet that "you're worried about
  money. A safe bet, since you'd told me so". `I have no worries` doesn't stop "It's money."

## 2027-01-08, second review, at f7904d3
The code is as it was above, so those bugs are still open. I tried about 280 other inputs, mostly
deaths, ordinary chat that looks like a hint or an answer, and two spellings of one detail. These
found nothing wrong:
- 1,000 rides of y, m and n, half truthful and half random, against a separate model of Bayes' rule
  on the same tables. His odds on each guess, each "from ... to" and the closing "one out of" all
  matched. A dealt card changed no ride, and its score added up.
- Up to 200,000 lines at one light, among them 5,000 names and 5,000 pardons. None took a second.
- Playing a line at a time through a terminal and through pipes, Ctrl-D, and unreadable input.

### Bugs, worst first
Inputs are written as above, and the numbers carry on.

**9. He tells a widower that he's in a long, happy couple.** Fixed.
- Input: `My wife died. It's our anniversary` / `quit`.
- Right: no living spouse. NOTES.md says that somebody named in the same line as a death is denied,
  and he does hear this death. `I'm a widower. It's our anniversary` works.
- Seen: the fortune opens "After all these years, that person of yours has one story left that you
  haven't heard. Ask on a long drive." The account says "you're in a long, happy couple. A safe bet,
  since you'd told me so", against rule 5.
- Likewise `It's the anniversary of my wife's death`, or of `my dad's`. And with `My husband died` /
  `Yes, married forty years` / `m` / `m` / `m`, light 5 ends "You're married."

**10. A child's death is taken as a hint that I have a child.** Fixed.
- Input: `My child died`, and then `m` at all 16 lights.
- Right: no hint of a child, and none asserted, by the same line of NOTES.md and rule 2. `My son
  died last year` gives no hint of a son or a child.
- Seen: light 3 is the revelation "You've sat up all night with a child of your own", light 6 is
  "There's a youngster at home that you're forever picking up after", and light 16 is "Your children
  are grown", which the account puts down partly to what I said as I got in.
- `My kids died`, `We lost our child` and `My child passed away last year` get the same light 3.

**11. A letter of an abbreviation is scored as my answer.**
- Input: `Home` / `m` / `m` / `m` / `I work for the U.N.`, to "Most of your week goes on earning a
  living."
- Right: he asks again, since I gave no answer. The hits and misses must match the conversation
  (SPEC.md).
- Seen: light 4 is a MISS, and he takes "you're studying" from 28% to 57%.
- Likewise `I'm an R.N.` is a MISS, and `I do a lot of D.I.Y.` is a HIT. `Yes, 9 a.m. to 5 p.m.` and
  `Yes, until 3 a.m.` are each a MAYBE, though README.md says that my first answer counts. `Yes,
  until 3am` is a HIT.

**12. Asking what he means is scored as a hit.**
- Input: `Home` / `What do you mean, exactly?` / `quit`.
- Right: he asks again, since I agreed to nothing. README.md's rule lets this through, as "exactly"
  stands alone, but no honest account would call it a hit.
- Seen: light 1 is a HIT. At "a child of your own", the same line raises his odds of a child.
- Likewise `Who, exactly?` and `Rubbish. You're just guessing, right?`

**13. A sure denial of the very thing that he guessed doesn't move his odds.**
- Input: `Home`, `m` six times, and then `Not exactly. I have no kids` / `quit`. Light 7 is "You've
  sat up all night with a child of your own."
- Right: he's nearly sure that I have no children. README.md says that a sure denial moves his odds,
  and that "An answer in front does no harm". One light earlier, the same line takes "you have no
  children" from 52% to 97%, and into the fortune.
- Seen: the account has him learn nothing from it, and the fortune has no prophecy on it. So it is
  with README.md's own `maybe, I'm married with no kids`.

**14. A denied name comes back if one spelling has a hyphen.**
- Input: `My daughter Jo-Anne` / `She's not called Joanne` / `m` / `m`.
- Right: no name (rule 12). NOTES.md says that two spellings are one detail "if they differ only in
  capitals, accents, hyphens or apostrophes". `not Jo Anne` works.
- Seen: light 3 is "I'm getting a J... Jo-Anne. Your daughter."
- Likewise, if I give both spellings and say no to "Jo-Anne", he tries "Joanne" two lights later.
  And `I'm not from Wells next the Sea` doesn't deny `I'm from Wells-next-the-Sea`.

### For the owner to decide
- **A lost or hoped-for baby is a baby at home.** `We lost the baby` gets "There's a little one at
  home", a fortune about "That little one", and "A safe bet, since you'd told me so". `I had a
  miscarriage and lost the baby` and `We're trying for a baby` get the same remark and bet. `We lost
  our baby` works. This was the most hurtful thing that I saw. **Fixed** for a lost baby. `We're
  trying for a baby` is still open.
- **A misheard phrase overrules what I said outright.** `I'm happily married. My wife left me a
  note` gets "There's been a breakup", and the wife never comes back. `The bus left me behind` is a
  breakup too, and `Just got out of work` gets "You're between jobs".
- **The account says that I told him what he only inferred.** NOTES.md says that "my pension"
  doesn't state that I'm retired. Yet `I'm paying into my pension` gets "I bet that you're retired.
  A safe bet, since you'd told me so".
- **Only the same words deny a detail.** After `I'm a school teacher` and `I'm not a teacher`, he
  says "You're a school teacher." Nor does `I'm not from New York` deny New York City.
- **A later maybe softens a yes.** `Yes, sometimes` and `Yes, eh?` are each a MAYBE. It looks
  deliberate, but README.md says that the first answer counts.
