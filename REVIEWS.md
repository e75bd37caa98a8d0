# Reviews

## 2027-01-08, at 94adf55
I tried about 270 wordings of denials, answers, names, towns and trades in the built program, and
denials and pardons spread over several lines. These found nothing wrong:
- 2,000 random rides with odd Unicode and control characters, each with and without pardons. None
  crashed, the totals always matched, and no pardon changed a guess or the fortune.
- 17 very long lines, of up to 490 KB. The slowest ride took 1.8 s.
- The program piped into itself, CRLF line ends, and input that stops partway through a line.

### Bugs, worst first
Each input is the lines typed after the menu, with ` / ` between them. To run the first:
```sh
printf '%s\n' 1 "He's no longer my husband" m m | tmp/main
```

**1. He takes a flat denial for a hint, and asserts the very thing.**
- Input: `He's no longer my husband` / `m` / `m`.
- Right: he never says that I have a husband (SPEC.md, rule 2). `He's not my husband any more` works.
- Seen: light 3 is "There's a man whose key you know by the sound. Your husband." The account says
  "You told me yourself", against rule 5, and the fortune bets on "a long, happy couple".
- Likewise `She was never my wife`, `She's not really my wife`, `She's not actually my daughter`,
  `He isn't really my son`, `She is no longer my girlfriend` and `It's no longer my job`.

**2. A denial is turned round by some asides, and by a colon before its list.**
- Input: `I'm not, and never was, married` / `m` / `m`.
- Right: no marriage. NOTES.md says that a denial "covers the rest of its list, and carries on past
  an aside". `I am not and never have been married` works.
- Seen: light 3 ends "You're married.", and the account says "You told me yourself".
- Likewise `I don't, and never will, have kids` gets "a child of your own", and `I don't (and never
  did) have a dog` gets "You have a dog." Over a ride of maybes, `I don't have any of these: a wife,
  kids, a dog` gets all three.

**3. A pardon repeats a remark that I've just denied, if I didn't name the thing.**
- Input: `Home to my dog` / `m` / `m` / `I don't have one` / `pardon`.
- Right: the line about the engine, as after `I have no dog`. README.md says "If you've denied the
  remark since he made it ... he won't repeat it", and rule 2 says the same.
- Seen: he says "You have a dog." again.
- Likewise `That's not her name` after "Rosie. Your daughter." And after "Your wife.", `I haven't got
  one` / `maybe` has him stand by it: "It's faint for me too. The true ones often are."

**4. He tells the divorced that they're married.**
- Input: `My wife divorced me` / `m` / `m`.
- Right: no wife. NOTES.md says that to be divorced "rules out a spouse and a long partner".
  `I divorced my wife` and `My wife left me` work.
- Seen: light 3 ends "Your wife." The fortune has "After all these years, that person of yours has
  one story left".
- Likewise `My marriage is over` and `My marriage ended` get "You're married."

**5. "Never" makes him surer of a past that it denies.**
- Input: `I've never been in a relationship`, and then `m` at all 16 lights.
- Right: no breakup, since there was nothing to break up (rule 2).
- Seen: light 16 is "There's been a breakup", and the fortune bets on it. He gives it 64% against a
  stranger's 11%, "mostly for what you said as you got in and at light 10".

**6. Having had no father is taken as having no children.**
- Input: `I never had a dad` / `quit`.
- Right: it denies a father, and says nothing about children, as `I don't have a dad` does.
- Seen: the fortune says "You've no children to leave it to", at 97%, "mostly for what you said as
  you got in". Likewise `I've never had a mother`.

**7. A yes that contradicts itself is scored as a hit.**
- Input: `Home to my daughter` / `m` / `m` / `Yeah, I have no kids`.
- Right: he asks again. NOTES.md says "Even a doubtful denial of his guess contradicts a yes", and
  that after "no children" there's no daughter. `Yes, I have no wife` to "Your wife." works.
- Seen: he takes it as denied ("Fair enough. I'll say no more about that one."), and yet the account
  lists light 3 as a HIT.
- Likewise `Yes, I'm not married` to "Your wife.", and `Yes, I'm retired` to "earning a living".

**8. He asserts what I took straight back, or said was over.**
- Input: `I have a dog. Not really.` / `m` / `m`.
- Right: no dog. NOTES.md says that what I "take straight back" or have "given up" is denied.
  `I'm a nurse. Not really.` works.
- Seen: light 3 ends "You have a dog." So it does after `I have a dog. That's a lie.`
- Likewise `I stopped working` gets "Most of your week goes on earning a living.", and `I've stopped
  studying` gets "You're a student."

### For the owner to decide
These fall in gaps that README.md or NOTES.md names, but could hurt a player.
- **A death in a later line isn't tied to anybody.** With `My husband Bill loved this road` / `m` /
  `m` / `Yes. He died last year` / `quit`, the death is my very reply to "Bill. Your husband." The
  fortune still says "Keep an eye on Bill. There's a surprise coming from that quarter", and that
  "that person of yours has one story left". This was the most hurtful thing that I saw.
- **A death in other words is missed, even in its own line.** `I buried my husband last week` and
  `My wife's no longer alive` get the spouse back, and a bet on "a long, happy couple". `My dog was
  put to sleep` gets "You have a dog."
- **A denied hint keeps its weight.** After `Home to my wife` and then a no to "Your wife.", the
  fortune still bets on "a long, happy couple", on the strength of that hint alone.
- **The first answer wins.** `Absolutely, positively not`, `Yes, but no`, `Yes. Just kidding` and
  `Right, turn left here` are each a HIT.
- **A form is taken whoever it's about.** `People think I'm a doctor`, `I'm a vet student` and
  `Dave said "I'm from Leeds"` come back as my trade or town. `My wife is called away` gets "Away.
  Your wife."
- **A word is taken whatever is said of it.** `I'm out of debt` gets a bet that "you're worried about
  money. A safe bet, since you'd told me so". `I have no worries` doesn't stop "It's money."
