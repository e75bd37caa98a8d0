// Who has been named so far in the ride, so that "he died last year" can be tied to somebody.
import ./conversation { Dead }
import ./details { Detail, Personal }
import ./mentions { Mentions }
import ./spelling

// Some people and pets, by his words for them or by their names.
data People { details: List<Detail> = [], names: Set<Text> = Set() }

pub type Cast {
  bearers: Map<Text, List<Detail>> = Map(),  // for each name, what those who have it are to me
  dead_names: Set<Text> = Set(),
  last_named: People = People {},
}

pub fn Cast.new() -> Cast { Cast {} }

// Returns who he takes to have died, on hearing this line in reply to this guess.
pub fn Cast.hear(edit self, line: Str, found: Mentions, guessed: Detail?) -> Dead {
  claim has_all_named(result, line, found)
  claim if @is_nameless_death(line, found) {
    is_tied(result.people, result.names, guessed, old @last_named)
  }

  @meet(found.personal)
  @follow(line, found, guessed)

  var dead = Dead {}
  if found.roster.has_a_death {
    // The record keeps the dead for good, so a second "he died" has nobody to add. Emptying
    // `last_named` saves copying all of its names again for each such line.
    named = replace(edit @last_named, People {})
    dead = Dead { people: named.details, names: named.names.union(spelling.as_names(line)) }
    @dead_names.add_all(dead.names)
  }

  // I may say that Bill has died before I say that he was my husband.
  for name in dead.names.keys() + found.personal.map(given => given.phrase) {
    if @dead_names.has(name) and @bearers.get(name) is some(relations) {
      for relation in relations { dead.relations.push_unique(relation) }
    }
  }

  // If he has just said "You have a dog", then Rex was that dog.
  if guessed is some(remark) and dead.relations.has(remark) { dead.people.push_unique(remark) }
  dead
}

// Whether the dead include everybody in the line, by word or by name, if it tells of a death.
pub spec fn has_all_named(dead: Dead, line: Str, found: Mentions) -> Bool {
  if found.roster.has_a_death {
    (every person in found.roster.people { dead.people.has(person) }) and every name: Text {
      if spelling.as_names(line).has(name) { dead.names.has(name) }
    }
  }
}

spec fn Cast.is_nameless_death(self, line: Str, found: Mentions) -> Bool {
  found.roster.has_a_death and not found.roster.names_anybody and every name: Text {
    not (spelling.as_names(line).has(name) and @bearers.has(name))
  }
}

// Whether these include whoever the remark is about, or else everybody that was named last.
spec fn is_tied(people: [Detail], names: Set<Text>, guessed: Detail?, last_named: People) -> Bool {
  if guessed is :personal(given) and given.kind is :name(_) { return names.has(given.phrase) }
  if guessed is some(remark) and remark.person() is some(person) { return people.has(person) }
  (every person in last_named.details { people.has(person) }) and every name: Text {
    if last_named.names.has(name) { names.has(name) }
  }
}

fn Cast.meet(edit self, personal: [Personal]) {
  for given in personal {
    :name(person) = given.kind else continue
    @bearers.get_or_insert(given.phrase, []).push_unique(:particular(person))
  }
}

// Works out who the line counts as naming. If that's nobody new, it's whoever was named last.
fn Cast.follow(edit self, line: Str, found: Mentions, guessed: Detail?) {
  claim every person in found.roster.people { @last_named.details.has(person) }
  claim if @is_nameless_death(line, found) {
    is_tied(@last_named.details, @last_named.names, guessed, old @last_named)
  }

  names = @known_names_in(line)
  if found.roster.names_anybody or not names.is_empty() {
    @last_named = People { names }
  } else if found.roster.has_a_death
      and guessed is some(remark)
      and subject_of(remark) is some(subject) {
    @last_named = subject
  }

  for person in found.roster.people { @last_named.details.push_unique(person) }
}

fn Cast.known_names_in(self, line: Str) -> Set<Text> {
  if @bearers.is_empty() { return Set() }
  Set.of(spelling.as_names(line).keys().filter(name => @bearers.has(name)))
}

fn subject_of(remark: Detail) -> People? {
  if remark is :personal(given) and given.kind is :name(_) {
    return People { names: Set.of([given.phrase]) }
  }

  People { details: [try remark.person()] }
}
