// The driver's words for each detail. A line asserts its own detail and no other, and is put
// positively, so that "no" can only mean that he's wrong. A recovery says nothing about the
// passenger's life, since it could be something that they've denied.
import ./details { Detail, Opener, Particular, Personal, Probe }
import ./lives { Fact }
import ./spelling { an_initial, with_article, with_capital }

// The ways to pass off a miss, and how he owns up to each.
pub table Dodge  | confession: Str {
  someone_else   | "I covered by pinning it on somebody else."
  crossed_signal | "I covered by blaming a crossed signal."
  only_testing   | "I covered by acting as if I'd wanted a no."
  flattery       | "I covered by flattering you."
}

pub data Script { line: Text, dodge: Dodge, recovery: Str }

pub fn for_detail(detail: Detail) -> Script {
  match detail {
    :opener(opener) => for_opener(opener)
    :probe(probe) => for_probe(probe)
    :fact(fact) => for_fact(fact)
    :particular(particular) => for_particular(particular)
    :personal(personal) => for_personal(personal)
  }
}

fn for_personal(personal: Personal) -> Script {
  typed = personal.typed
  match personal.kind {
    :name(person) => Script {
      line: "I'm getting {an_initial(typed)}... {with_capital(typed)}. Your {person.name}.",
      dodge: :crossed_signal,
      recovery: "Ah, it's the name on my next booking. They come through early sometimes.",
    }
    :town => Script {
      line: "There's a road sign, with {an_initial(typed)} on it... {typed}. That's where you're from.",
      dodge: :crossed_signal,
      recovery: "Then it's off the side of that truck. I must stop reading the traffic.",
    }
    :trade => Script {
      line: "It's something in the hands. Wait, it's coming... You're {with_article(typed)}.",
      dodge: :someone_else,
      recovery: "That's my six o'clock fare, then. Talked shop the whole way, and it's still in the seats.",
    }
  }
}

table for_opener(opener: Opener) -> Script {
  :self_critic   => Script {
    line: "You're harder on yourself than you'd ever be on a friend.",
    dodge: :flattery,
    recovery: "No? Good. Nine in ten would have nodded along. I can see I'll have to work for this one.",
  }
  :two_sides     => Script {
    line: "You can be the life of a room, and still be glad to shut the door on it.",
    dodge: :only_testing,
    recovery: "That one was a test. Anybody who says yes to everything, I can't read at all.",
  }
  :unused_talent => Script {
    line: "You've a talent that you've never had the chance to use properly.",
    dodge: :someone_else,
    recovery: "Then that's my last fare, still warm on the seat. Crack the window and he'll clear.",
  }
  :rehearsing    => Script {
    line: "You go back over conversations afterward, and win them.",
    dodge: :someone_else,
    recovery: "No, that's me, isn't it? Twelve hours a night in here. Let me get out of my own way.",
  }
  :keepsake      => Script {
    line: "There's something in a drawer that's worth nothing, and you'd never throw it out.",
    dodge: :crossed_signal,
    recovery: "Ah, it's my own glove box I'm getting. It rattles on this stretch. Now I have you.",
  }
  :wary          => Script {
    line: "You trusted somebody once that you shouldn't have, and you've been a bit more careful since.",
    dodge: :flattery,
    recovery: "Straight out with it. I like that. It's the clear ones who are easiest to read.",
  }
  :other_road    => Script {
    line: "Now and then you wonder about a road you didn't take.",
    dodge: :only_testing,
    recovery: "I always offer one wrong turn early on, to see if a fare is watching the route.",
  }
}

table for_probe(probe: Probe) -> Script {
  :earning     => Script {
    line: "Most of your week goes on earning a living.",
    dodge: :only_testing,
    recovery: "No. I said it to hear how you'd say no, and that was a very interesting no.",
  }
  :sized_up    => Script {
    line: "You're being sized up these days. Somebody's deciding whether you've got what it takes.",
    dodge: :someone_else,
    recovery: "Well, I've been sizing you up since you got in. I must be catching myself in the mirror.",
  }
  :own_hours   => Script {
    line: "Your weekdays are yours to arrange. You could be anywhere on a Tuesday at three.",
    dodge: :crossed_signal,
    recovery: "Tuesday at three... oh, that's my dentist. Thank you. I'd have missed it.",
  }
  :proud       => Script {
    line: "You're paid for something that you're really proud of.",
    dodge: :flattery,
    recovery: "Most people would have taken the compliment. You'd rather be accurate. That tells me more.",
  }
  :job_ads     => Script {
    line: "You've been looking at job ads, and picturing yourself in them.",
    dodge: :someone_else,
    recovery: "That'll be the fellow I dropped at the station. He sighed the whole way. It lingers.",
  }
  :old_hand    => Script {
    line: "You've given years to one line of work. You could do it in your sleep.",
    dodge: :someone_else,
    recovery: "Thirty-one years, and I could do it in my... no, that's me. You have a way of drawing people out.",
  }
  :coupled     => Script {
    line: "There's a sweetheart who'll want to know that you got there safe.",
    dodge: :crossed_signal,
    recovery: "Somebody wants you there safe, I had that very strongly. It's my insurance company.",
  }
  :busy_heart  => Script {
    line: "Love's been giving you more to think about than usual.",
    dodge: :crossed_signal,
    recovery: "It's the radio. Ballads all night, it gets into the upholstery. There, it's off.",
  }
  :bruised     => Script {
    line: "Love has left a bruise on you, and not long ago.",
    dodge: :only_testing,
    recovery: "Good. I press there first, like a doctor, so I know where I can lean.",
  }
  :side_of_bed => Script {
    line: "You've shared a bed with the same person so long that you each have a side.",
    dodge: :someone_else,
    recovery: "That's the couple in the next lane. Look at them. They're drowning you out.",
  }
  :lucky       => Script {
    line: "Somebody's in love with you, and it's going well.",
    dodge: :flattery,
    recovery: "You could have let that one stand, and you didn't. I'll be careful with you.",
  }
  :parent      => Script {
    line: "You've sat up all night with a child of your own.",
    dodge: :someone_else,
    recovery: "No, it's the back seat I'm getting. I do the school run mornings. Mind the raisins.",
  }
  :full_house  => Script {
    line: "There's a youngster at home that you're forever picking up after.",
    dodge: :crossed_signal,
    recovery: "I saw crumbs and a lost shoe. Look under the seat, would you? Yes. Not yours.",
  }
  :letting_go  => Script {
    line: "Somebody you raised needs you less than they used to.",
    dodge: :someone_else,
    recovery: "That's mine, then. She passed her driving test in May. Funny that you'd bring it out of me.",
  }
  :boxes       => Script {
    line: "I'm seeing cardboard boxes. A change of address, just behind you or just ahead.",
    dodge: :crossed_signal,
    recovery: "Boxes, boxes... it's the van in front. There, he's turning off. Much clearer.",
  }
  :back_home   => Script {
    line: "When you say \"back home\", you mean somewhere a long way from this street.",
    dodge: :only_testing,
    recovery: "No, I didn't think so. I like to shut a door before I open the next one.",
  }
  :one_face    => Script {
    line: "There's one face that keeps coming to mind, and it comes with an ache.",
    dodge: :someone_else,
    recovery: "Then she belongs to somebody else. People leave all sorts in a cab. I'll hand her in.",
  }
  :lying_awake => Script {
    line: "You lie awake working something out, this way and then that way.",
    dodge: :someone_else,
    recovery: "No, that's the night shift talking. Mine. You've cleared my head just by saying so.",
  }
  :unsaid      => Script {
    line: "There's somebody you'd dearly like to talk to, and it's not as simple as calling.",
    dodge: :crossed_signal,
    recovery: "Somebody's trying to get through and can't... it's my dispatcher. She can wait.",
  }
  :bad_news    => Script {
    line: "When the phone rings or an envelope comes, you brace for bad news.",
    dodge: :only_testing,
    recovery: "I'm glad. I ask that one hoping for a no, and I had a feeling you'd give me one.",
  }
  :beginning   => Script {
    line: "You're near the start of something, and still learning how it goes.",
    dodge: :crossed_signal,
    recovery: "I had a green light, very bright. Well, there it is. Sometimes it's only the traffic.",
  }
  :ending      => Script {
    line: "Something has ended for you lately, and it's left a gap.",
    dodge: :someone_else,
    recovery: "It's my shift that's ending. You see how it is: you're so easy to read that I get mixed in.",
  }
  :tired       => Script {
    line: "You're tired, the kind of tired that one good night wouldn't fix.",
    dodge: :crossed_signal,
    recovery: "It's these streetlights. They'd make a baby look like a night watchman. Now I see you.",
  }
  :crossroads  => Script {
    line: "A year from now your life could look quite different, and you know it.",
    dodge: :flattery,
    recovery: "Not a blink. People usually grab at that one. You're going to be a pleasure.",
  }
  :eggshells   => Script {
    line: "There's somebody close that you have to pick your words with.",
    dodge: :flattery,
    recovery: "You certainly didn't pick them just then. Good. Plain speaking comes through loudest.",
  }
  :meter       => Script {
    line: "You looked at the meter when you got in. You're watching what you spend.",
    dodge: :only_testing,
    recovery: "Just checking, before I pick the route. And you've told me more than you think.",
  }
}

table for_fact(fact: Fact) -> Script {
  :studying        => Script {
    line: "Books. Deadlines. Somebody marking what you write. You're a student.",
    dodge: :someone_else,
    recovery: "It's me who's studying, of course. I'm studying you. Nearly done.",
  }
  :new_job         => Script {
    line: "You're new in your job. You're still finding out where they keep the mugs.",
    dodge: :crossed_signal,
    recovery: "Something's new in here, I can smell it. Ah. The air freshener.",
  }
  :worn_out        => Script {
    line: "It's the job. It takes more out of you than it puts back.",
    dodge: :only_testing,
    recovery: "Good. I said it aloud so that I could stop listening for it.",
  }
  :content_at_work => Script {
    line: "You like your work. You'd grumble if I asked, but you'd miss it.",
    dodge: :someone_else,
    recovery: "Then it's my own job satisfaction. I get it when a fare is this interesting.",
  }
  :own_boss        => Script {
    line: "You work for yourself. I can always tell one of my own.",
    dodge: :flattery,
    recovery: "Well, you put me right like somebody who runs things. That's what I was picking up.",
  }
  :between_jobs    => Script {
    line: "You're between jobs, and tired of people asking how the search is going.",
    dodge: :someone_else,
    recovery: "That's the man at the bus stop. Poor soul, he's broadcasting to the whole street.",
  }
  :retired         => Script {
    line: "You've hung it up. You're retired, and you still wake before the alarm would have.",
    dodge: :flattery,
    recovery: "It's the calm way you answer. I usually only get that from people who own a hammock.",
  }
  :single          => Script {
    line: "You're on your own, romantically. You get the whole bed.",
    dodge: :crossed_signal,
    recovery: "One seat belt clicked and I ran with it. That's the cab talking. I'll listen to you.",
  }
  :new_love        => Script {
    line: "There's somebody new. You still read their messages twice.",
    dodge: :crossed_signal,
    recovery: "There's a glow back there from something... it's the card reader. Never mind.",
  }
  :settled         => Script {
    line: "You've had the same person for years, and you'd pick them again.",
    dodge: :someone_else,
    recovery: "That's the pair I took to their anniversary. Fifty years takes a while to air out.",
  }
  :strained        => Script {
    line: "You're with somebody, and it's been hard going between you lately.",
    dodge: :only_testing,
    recovery: "I had to put it to you. If I'd kept it back, you'd have wondered what I was hiding.",
  }
  :heartbroken     => Script {
    line: "There's been a breakup, and there are streets you'd rather I didn't take.",
    dodge: :someone_else,
    recovery: "No, those are my streets. We won't be going down Alder Road. Kind of you to notice.",
  }
  :childless       => Script {
    line: "You're child-free. Whatever's sticky in your home, you did it yourself.",
    dodge: :flattery,
    recovery: "Well, there's not a mark on that coat. That's what threw me. You keep it beautifully.",
  }
  :small_children  => Script {
    line: "There's a little one at home. You've read the same picture book two hundred times.",
    dodge: :crossed_signal,
    recovery: "Something small and loud that needs feeding... that's the fuel light. We'll make it.",
  }
  :teenagers       => Script {
    line: "There's a teenager. I'm getting a closed door, with music behind it.",
    dodge: :crossed_signal,
    recovery: "Door shut, music thumping: it's the car beside us. I was one lane off.",
  }
  :grown_children  => Script {
    line: "Your children are grown. You still buy too much food.",
    dodge: :only_testing,
    recovery: "No. I wanted to hear you say it, because of what your voice did just after.",
  }
  :newcomer        => Script {
    line: "You've only just moved here. There's a box that you haven't unpacked.",
    dodge: :flattery,
    recovery: "It's how you look out of the window, as if it's all worth seeing. Few people do.",
  }
  :rooted          => Script {
    line: "You grew up around here. You remember what half of these shops used to be.",
    dodge: :flattery,
    recovery: "You ride like a native, that's what it is. You didn't flinch at that pothole.",
  }
  :leaving         => Script {
    line: "You're getting ready to move away. You've started saying goodbye to things.",
    dodge: :crossed_signal,
    recovery: "I saw you getting out and not looking back. That'll be in a few blocks, then.",
  }
  :far_from_home   => Script {
    line: "You've made a life here, but you grew up a long way off. The bread's still wrong.",
    dodge: :someone_else,
    recovery: "That's me and my bread. Thirty years, and it still gets into my readings.",
  }
  :money           => Script {
    line: "It's money. That's what's been riding along with you.",
    dodge: :someone_else,
    recovery: "Then it's my own, and I apologize. Have you seen the price of tires?",
  }
  :illness         => Script {
    line: "It's somebody's health. That's the worry under all the others.",
    dodge: :crossed_signal,
    recovery: "Something's got a cough, I was sure of it. Listen. It's the engine.",
  }
  :grief           => Script {
    line: "You've lost somebody. You still save up things to tell them.",
    dodge: :only_testing,
    recovery: "I'm glad. That's one I say in the hope of being told no.",
  }
  :quarrel         => Script {
    line: "You've fallen out with somebody, and you're each waiting for the other to call.",
    dodge: :someone_else,
    recovery: "That's me and the cyclist back there. I shouldn't bring it to work.",
  }
  :decision        => Script {
    line: "There's a big decision in front of you, and you've argued both sides.",
    dodge: :crossed_signal,
    recovery: "Left or right, left or right... that was the junction. I've dealt with it.",
  }
  :untroubled      => Script {
    line: "Here's the rare thing. You're at peace, more or less.",
    dodge: :flattery,
    recovery: "Then you're gracious company in spite of it, and I'd call that rarer.",
  }
}

table for_particular(particular: Particular) -> Script {
  :daughter    => Script {
    line: "I keep getting a girl, with something of you around the eyes. Your daughter.",
    dodge: :someone_else,
    recovery: "Then she's mine, elbowing in. She does that.",
  }
  :son         => Script {
    line: "There's a boy in this. He stands the way you do. Your son.",
    dodge: :someone_else,
    recovery: "That's my own lad, then. He only turns up when I'm working.",
  }
  :grandchild  => Script {
    line: "I'm skipping a generation now. There's a grandchild, and you're no good at saying no.",
    dodge: :someone_else,
    recovery: "That's the lady before you. She showed me forty photographs.",
  }
  :wife        => Script {
    line: "There's a woman who knows how you take your coffee. Your wife.",
    dodge: :someone_else,
    recovery: "Then it's mine, and she wants to know when I'm coming home.",
  }
  :husband     => Script {
    line: "There's a man whose key you know by the sound. Your husband.",
    dodge: :crossed_signal,
    recovery: "A man, waiting, looking at his watch... he's trying to flag me down. Sorry, pal.",
  }
  :marriage    => Script {
    line: "I'm getting rice, and a speech that went on too long. You're married.",
    dodge: :crossed_signal,
    recovery: "I did a wedding on Saturday. There's still rice in the vents.",
  }
  :boss        => Script {
    line: "Somebody's standing over your shoulder, checking the time. That's your boss.",
    dodge: :someone_else,
    recovery: "Then it's mine. She can see the meter from the office.",
  }
  :former_love => Script {
    line: "There's an old flame at the edge of the picture. An ex.",
    dodge: :someone_else,
    recovery: "Mine, then. Thirty years, and she still gets in without paying.",
  }
  :mother      => Script {
    line: "An older woman is coming through, with opinions. Your mother's been on your mind.",
    dodge: :someone_else,
    recovery: "Then it's mine. She never could wait her turn.",
  }
  :father      => Script {
    line: "I'm getting an older man, clearing his throat. Your father's been on your mind.",
    dodge: :someone_else,
    recovery: "That's my old man, then. He thinks I should have taken the bridge.",
  }
  :sister      => Script {
    line: "There's a woman who knows all your oldest stories, and tells them wrong. A sister.",
    dodge: :crossed_signal,
    recovery: "Sister, sister... we just passed the convent. It happens every time.",
  }
  :brother     => Script {
    line: "There's a man you once fought for the front seat. A brother.",
    dodge: :someone_else,
    recovery: "That's mine. He still thinks he should be driving.",
  }
  :dog         => Script {
    line: "Somebody hears you coming before anyone else does. Four legs. You have a dog.",
    dodge: :someone_else,
    recovery: "That'll be the spaniel I had in at noon. Big personality.",
  }
  :cat         => Script {
    line: "I'm being stared at, by someone who thinks I could do better. You have a cat.",
    dodge: :crossed_signal,
    recovery: "It's the reflectors in the road. Cat's eyes. You see how close I was.",
  }
  :hospital    => Script {
    line: "Long corridors, and a machine that does bad coffee. A hospital's been on your mind.",
    dodge: :crossed_signal,
    recovery: "It's that ambulance, two streets over. They come through very loud.",
  }
  :journey     => Script {
    line: "I'm seeing a departures board. There's a journey on your mind, a longer one than this.",
    dodge: :someone_else,
    recovery: "That's me, then. Two hundred miles a night, and I never leave town.",
  }
  :music       => Script {
    line: "There's a tune running under all this. Music's a real part of your life.",
    dodge: :crossed_signal,
    recovery: "Then it's the fan belt. It's been in B flat since Easter.",
  }
}
