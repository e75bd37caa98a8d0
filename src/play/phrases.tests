// Phrases from the guesses and prophecies that assert each of these.
pub const children_in_general: List<Text> = [
  "child of your",
  "youngster",
  "you raised",
  "little one",
  "teenager",
  "children are",
]

// One child's death leaves him a daughter, but a denial of children doesn't.
pub const children: List<Text> = children_in_general + ["daughter"]

pub const marriage: List<Text> = ["Your wife", "Your husband", "You're married"]

pub const long_partner: List<Text> =
  marriage + ["shared a bed", "same person", "person of yours", "hard going", "two of you"]

pub const partner: List<Text> = long_partner + ["sweetheart", "somebody new", "in love"]

pub const job: List<Text> = [
  "your boss",
  "the job",
  "That job",
  "earning a living",
  "paid for",
  "like your work",
  "in your job",
  "for yourself",
]

pub const money: List<Text> = ["money"]
pub const pets: List<Text> = ["a dog", "a cat"]
pub const on_my_own: List<Text> = ["You're on your own", "both sides of the bed"]
pub const child_free: List<Text> = ["You're child-free", "no children to leave it to"]

pub const without_a_job: List<Text> = [
  "You're retired",
  "the days are your own",
  "You're between jobs",
  "The work will come",
]
