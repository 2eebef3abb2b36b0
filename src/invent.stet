// Makes up a family of any size, which starts with one man in Lebanon and spreads abroad.
import random
import ./records

const surnames = "Khoury Haddad Saab Karam Aoun Nassar Maalouf Hayek Daher Mansour Sleiman Fakhoury"

table Home  | sons: Str                                         | daughters: Str {
  lebanon   | "Youssef Elias Boutros Ali Karim Fadi Walid Ziad" | "Mariam Layla Nadia Rima Salma Hala Nour"
  brazil    | "João Paulo Jorge Miguel Rafael Antônio Nagib"    | "Lúcia Beatriz Helena Camila Marta Samira"
  senegal   | "Hassan Ibrahim Omar Moussa Samir Abbas Michel"   | "Aminata Fatou Zeinab Awa Mona Yasmine"
  australia | "Joseph George Anthony Sam Jack Daniel Charbel"   | "Grace Maya Olivia Sarah Chloe Rita Mia"
}

// Writes the table that `Records.parse` reads. The ids count from 1.
pub fn write_table<E>(size: u32, seed: Int, write: fn(Str) fails E) {
  write("{records.columns.join(",")}\n")
  var story = Story { rng: random.new(seed) }
  founder = story.record(true, :lebanon, "Khoury", none, none)
  story.unmarried.push_back(founder)

  for _ in 0..size {
    if story.rows.is_empty() { story.marry_eldest() }
    write(story.rows.pop_front() else panic("every marriage has children"))
  }
}

type Member {
  id: Int,
  is_male: Bool,
  home: Home,
  given_name: Text,
  surname: Text,
  parents: List<Int>,
  generation: Int,
}

type Story {
  rng: random.Rng,
  unmarried: Deque<Member> = Deque(),  // eldest first

  // The rows that haven't been written yet. Parents come first, so the table can end at any row.
  rows: Deque<Text> = Deque(),
  last_id: Int = 0,
}

fn Story.marry_eldest(edit self) {
  member = @unmarried.pop_front() else panic("each couple leaves at least two children")
  marriages = if @rng.chance(0.08) { 2 } else { 1 }
  for _ in 0..marriages {
    var father: Member? = copy member, mother = @find_spouse(member)
    if not member.is_male { swap(edit father, edit mother) }
    home = if @rng.chance(0.15) { Home.all[@rng.below(Home.all.size)] } else { member.home }
    for _ in 0..@rng.between(2, 5) {
      child = @record(@rng.chance(0.5), home, father?.surname else member.surname, father, mother)
      @unmarried.push_back(child)
    }
  }
}

// Returns a cousin, near or distant, or a newcomer, or none for a spouse who has been forgotten.
fn Story.find_spouse(edit self, member: Member) -> Member? {
  if @rng.chance(0.05) { return none }

  // The nearer two people are in the queue, the more closely they tend to be related.
  place = @rng.below(1 << @rng.between(3, 16))
  if @unmarried.get(place) is some(cousin) and can_marry(member, cousin) {
    eldest = copy @unmarried[0]  // They fill the gap, so that nobody else has to move.
    spouse = replace(edit @unmarried[place], eldest)
    _ = @unmarried.pop_front()
    return spouse
  }

  @record(not member.is_male, member.home, @pick(surnames), none, none)
}

fn can_marry(one: Member, other: Member) -> Bool {
  one.is_male != other.is_male
    and one.generation == other.generation
    and not one.parents.any(id => other.parents.has(id))
}

fn Story.record(
  edit self,
  is_male: Bool,
  home: Home,
  surname: Str,
  father: Member?,
  mother: Member?,
) -> Member {
  @last_id += 1
  given_name = @pick(if is_male { home.sons } else { home.daughters })

  // In Lebanon, the father's name goes in the middle.
  middle = if home is :lebanon and father is some(known) { " {known.given_name} " } else { " " }
  @rows.push_back("{@last_id},{given_name}{middle}{surname},{cell(father)},{cell(mother)}\n")
  parents = [father?.id, mother?.id].filter_map(id => id)
  generation = max(father?.generation else 0, mother?.generation else 0) + 1
  Member { id: @last_id, is_male, home, given_name, surname, parents, generation }
}

fn Story.pick(edit self, names: Str) -> Text {
  choices = names.words().list()
  choices[@rng.below(choices.size)]
}

fn cell(parent: Member?) -> Text {
  if parent is some(known) { "{known.id}" } else { "" }
}
