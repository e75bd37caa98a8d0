// What the driver says around his guesses. At most, it stands by the guess that he has just made.
import ./conversation { Answer, Guess }
import ./driver
import ./script

const streets: [Str; driver.lights] = [
  "Station Approach", "Foundry Lane", "Canal Street", "the fish market", "Tanner's Cross",
  "the old cinema", "Viaduct Road", "the bridge", "the far bank", "Laundry Hill",
  "the night bakery", "Observatory Way", "the park gates", "Linden Avenue", "Lamplighter Row",
  "the last light",
]

const after_a_hit: List<Text> = [
  "I thought so. It came in with you, like the cold.",
  "Mm. I had that before you'd shut the door.",
  "You needn't have told me, but it's nice to hear it.",
  "There. And people say it's only driving.",
  "Don't look so surprised. It's all in the mirror.",
  "Yes. That one was loud.",
  "I know. I'm only saying it so that you know I know.",
]

const after_a_doubt: List<Text> = [
  "Hold on to that one. It'll make sense by Thursday.",
  "That little pause was the real answer.",
  "It's faint for me too. The true ones often are.",
  "Maybe, you say. I've seen a lot of maybes grow up.",
  "No hurry. Some of these land after you've paid.",
]

pub const letting_it_drop = "Fair enough. I'll say no more about that one."

pub fn street(light: Int) -> Str { streets[light - 1] }

// `earlier` is how often the passenger has given this answer before, so that he varies his reply.
// Even a yes or a maybe can come with a denial of the guess: "not exactly, I have no kids".
pub fn reaction(guess: Guess, answer: Answer, is_denied: Bool, earlier: Size) -> Text {
  // He never crows over a miss, or passes it off with another guess's excuse.
  claim if answer is :deny { result == script.for_detail(guess.detail).recovery }
  claim if answer is not :deny and is_denied { result == letting_it_drop }
  claim if answer is :agree and not is_denied { after_a_hit.has(result) }
  claim if answer is :doubt and not is_denied { after_a_doubt.has(result) }

  match answer {
    :agree | :doubt if is_denied => letting_it_drop
    :agree => after_a_hit[earlier % after_a_hit.size]
    :doubt => after_a_doubt[earlier % after_a_doubt.size]
    :deny => script.for_detail(guess.detail).recovery
  }
}
