# Notes

## Open questions about the spec
- Is a doubt a hit or a miss? The spec's account has only those two. Here it's neither: the account
  lists it as a "maybe", with a total of its own.
- How far does a denial reach? Here it covers the remark, every situation that the remark stood for,
  and anything that needs one of those: after "no children" there's no daughter either. It lasts for
  the whole ride, even if the passenger later says the opposite.
- Who invents the character? Here either the player or the program can.

## Rules that must always hold
1. He knows only what I've said in the cab. He never sees my character.
2. Once I've flatly denied something, he never tells me that it's so, in a guess or in the fortune.
3. The closing account lists every guess with the answer that I gave, and its totals match.
4. He starts with remarks that fit almost anyone, and when he fishes, he picks the remark that
   should teach him the most.
5. When he says that he got something from my own words, I really did say it, earlier in the ride.
6. Every ride ends with a fortune and then the account, whatever I type and whenever I leave.
