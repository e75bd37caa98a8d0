// The fortune that he gives at the curb.
import ./contradictions { contradicts, gives_what_was_denied }
import ./conversation { Conversation, Guess, Turn, was_denied }
import ./details { Personal }
import ./driver
import ./lives { Fact }
import ./odds { Odds }
import ./script
import ./spelling { with_article, with_capital }

const most_facts = 3
const least_chance = 0.6

// A personal detail that got a yes, and the number of the turn that gave it away.
pub data Confirmed { personal: Personal, source: Size }

// `parting_shot` is a hint that he had no light left for.
pub data Fortune { facts: List<Fact>, confirmed: Confirmed? = none, parting_shot: Guess? }

pub fn choose(talk: Conversation) -> Fortune uses nothing {
  claim every fact in result.facts { not was_denied(talk.turns, :fact(fact)) }
  claim if result.parting_shot is some(guess) { not was_denied(talk.turns, guess.detail) }
  claim every fact in result.facts { not contradicts(talk.turns, :fact(fact)) }
  claim if result.parting_shot is some(guess) { not contradicts(talk.turns, guess.detail) }
  claim if result.parting_shot is some(guess) {
    guess.method is :echo(source)
      and source < talk.turns.size
      and talk.turns[source].reply.gave_away(guess.detail)
  }

  claim if result.parting_shot?.detail is :personal(given) {
    not gives_what_was_denied(talk.turns, given)
  }

  claim result.confirmed == first_confirmed(talk)
  claim if result.confirmed is some(confirmed) {
    not gives_what_was_denied(talk.turns, confirmed.personal)
  }

  // Whatever `was_denied` comes to mean, the fortune never builds on a guess that got a no.
  claim every fact in result.facts {
    every turn in talk.turns {
      if turn.guess is some(guess) and turn.reply.answer is :deny {
        not guess.detail.covers().has(fact)
      }
    }
  }

  // It has up to three facts that he gives at least 60%, and only leaves one out for want of room.
  claim result.facts.size <= 3
  claim every fact in result.facts { Odds.after(talk.turns).of(fact) >= 0.6 }
  claim every fact: Fact {
    if Odds.after(talk.turns).of(fact) >= 0.6 and not was_denied(talk.turns, :fact(fact)) {
      result.facts.has(fact) or result.facts.size == 3
    }
  }

  proof contradictions.are_denied(talk.turns)
  odds = Odds.after(talk.turns)
  var facts =
    Fact.all.filter(fact => odds.of(fact) >= least_chance and not talk.has_denied(:fact(fact)))
  facts.sort_by(fact => -odds.of(fact))
  facts.truncate(most_facts)

  var parting_shot = driver.saved_hint(talk, 0)
  if parting_shot?.detail is :fact(fact) and facts.has(fact) { parting_shot = none }
  Fortune { facts, confirmed: first_confirmed(talk), parting_shot }
}

fn first_confirmed(talk: Conversation) -> Confirmed? {
  claim if result is some(confirmed) {
    not was_denied(talk.turns, :personal(confirmed.personal))
      and confirmed.source < talk.turns.size
      and talk.turns[confirmed.source].reply.personal.has(confirmed.personal)
  }

  claim match result {
    some(confirmed) => any at, turn in talk.turns {
      still_confirms(talk, turn)
        and turn.guess?.detail == :personal(confirmed.personal)
        and every earlier in talk.turns[..at] { not still_confirms(talk, earlier) }
    }
    none => every turn in talk.turns { not still_confirms(talk, turn) }
  }

  for turn in talk.turns {
    some(Guess { detail: :personal(personal), method: :echo(source) }) = turn.guess else continue
    if turn.reply.answer is :agree and not talk.has_denied(:personal(personal)) {
      return Confirmed { personal, source }
    }
  }

  none
}

spec fn still_confirms(talk: Conversation, turn: Turn) -> Bool {
  turn.guess is some(guess)
    and guess.detail is :personal(_)
    and guess.method is :echo(_)
    and turn.reply.answer is :agree
    and not was_denied(talk.turns, guess.detail)
}

pub fn Fortune.speeches(self) -> List<Text> {
  // There's a prophecy for each fact that he chose, in order, then any personal one, and no other.
  claim result.size == @prophecy_count() + if @parting_shot is none { 2 } else { 3 }
  claim result[0] == opening and result[@prophecy_count() + 1] == for_anyone
  claim every at, fact in @facts { result[at + 1] == prophecy(fact) }
  claim if @confirmed is some(confirmed) {
    result[@facts.size + 1] == personal_prophecy(confirmed.personal)
  }

  claim if @parting_shot is some(guess) {
    result[@prophecy_count() + 2]
      == "Oh, and one more thing. " + script.for_detail(guess.detail).line
  }

  var speeches: List<Text> = [opening]
  for fact in @facts { speeches.push(prophecy(fact)) }
  if @confirmed is some(confirmed) { speeches.push(personal_prophecy(confirmed.personal)) }
  speeches.push(for_anyone)
  if @parting_shot is some(guess) {
    speeches.push("Oh, and one more thing. {script.for_detail(guess.detail).line}")
  }

  speeches
}

spec fn Fortune.prophecy_count(self) -> Int {
  @facts.size + if @confirmed is none { 0 } else { 1 }
}

const opening = "Here we are. Sit a moment. This part's not on the meter."

const for_anyone = """
  Before the month is out, something small will turn up in a pocket just when it's wanted. When it
  does, think of me.
  """

fn personal_prophecy(personal: Personal) -> Text {
  match personal.kind {
    :name(_) => """
      Keep an eye on {with_capital(personal.typed)}. There's a surprise coming from that quarter, and
      it'll be a story for years.
      """
    :town => """
      Somebody in a queue will turn out to know {personal.typed}, right down to the street. Let them
      talk.
      """
    :trade => """
      One evening soon, at a table full of strangers, it'll be a very good thing that you're
      {with_article(personal.typed)}.
      """
  }
}

// Each takes its own fact for granted, and no other.
table prophecy(fact: Fact) -> Str {
  :studying        => """
    The thing you're studying that seems most useless will be the one you're thanked for.
    """
  :new_job         => """
    One morning soon, somebody newer than you will ask you where something is, and you'll know.
    """
  :worn_out        => """
    That job will get one more winter out of you. Then you'll say a short word, quite calmly, and
    feel ten years younger.
    """
  :content_at_work => """
    A piece of work that you thought nobody noticed is being talked about, kindly, in a room you've
    never been in.
    """
  :own_boss        => """
    Your best customer hasn't heard of you yet. They will, from somebody you nearly turned down.
    """
  :between_jobs    => """
    The work will come by a side door, from a person you almost didn't write to.
    """
  :retired         => """
    Now that the days are your own, you'll take up something you're bad at, and it'll be the joy of
    your year.
    """
  :single          => """
    Keep both sides of the bed for now. The one worth moving over for will be late, and have a good
    excuse.
    """
  :new_love        => """
    This new one will see you on a truly bad day, before long, and put the kettle on.
    """
  :settled         => """
    After all these years, that person of yours has one story left that you haven't heard. Ask on a
    long drive.
    """
  :strained        => """
    The two of you will have the real conversation at last, in a kitchen, about something else.
    """
  :heartbroken     => """
    There's a day coming when you won't think of them until the evening. You'll only notice the day
    after.
    """
  :childless       => """
    You've no children to leave it to, so what you know will go to somebody who just turns up and
    asks.
    """
  :small_children  => """
    That little one will remember none of the things you feel bad about, and one afternoon that
    you've forgotten.
    """
  :teenagers       => """
    Your teenager is listening, by the way. You'll hear your own words come back in about nine
    years.
    """
  :grown_children  => """
    One of these days a grown child of yours will call for no reason. Don't ask what's wrong.
    """
  :newcomer        => """
    By spring a stranger will stop you for directions, and you'll give them without thinking. That's
    when you'll have arrived.
    """
  :rooted          => """
    There's a door in this town that you've passed all your life. This year you'll be asked in.
    """
  :leaving         => """
    You'll make that move, and the thing you miss will be something you never once thought you
    liked.
    """
  :far_from_home   => """
    A taste of the place you came from will find you here, in the last street you'd have looked in.
    """
  :money           => """
    The money will be tight, then tight, then one day merely snug. Open the envelope. It's smaller
    than it looks.
    """
  :illness         => """
    I don't do diagnoses. But in all that worry there'll be one good, silly afternoon, and you
    should take it.
    """
  :grief           => """
    The one you lost will turn up in something you do with your hands. It'll hurt, and then it'll be
    company.
    """
  :quarrel         => """
    That quarrel will end with a message about something else entirely. Send it first.
    """
  :decision        => """
    You'll toss a coin over that decision, and know the answer while it's still in the air.
    """
  :untroubled      => """
    This calm of yours will hold a good while. Somebody's going to need to borrow it.
    """
}
