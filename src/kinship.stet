// What two relatives are called in English.
import ./pedigree { Parents, Side }

// What the first of two people is to the second. `generations` is how far apart they are.
pub type Kinship =
  | same_person
  | ancestor(generations: Size)
  | descendant(generations: Size)
  | sibling
  | aunt_or_uncle(generations: Size)
  | niece_or_nephew(generations: Size)
  | cousin(degree: Size, removed: Size)

// Takes the number of links from each of the two up to their shared ancestor.
pub fn Kinship.of(first: Size, second: Size) -> Kinship {
  claim means(result, first, second)

  gap = (first - second).abs()
  match min(first, second) {
    0 if gap == 0 => :same_person
    0 => if first < second { :ancestor(gap) } else { :descendant(gap) }
    1 if gap == 0 => :sibling
    1 => if first < second { :aunt_or_uncle(gap) } else { :niece_or_nephew(gap) }
    else => :cousin(min(first, second) - 1, gap)
  }
}

// The lengths of the two chains that each word stands for.
pub spec fn means(kinship: Kinship, first: Int, second: Int) -> Bool {
  match kinship {
    :same_person => first == 0 and second == 0
    :ancestor(generations) => generations > 0 and first == 0 and second == generations
    :descendant(generations) => generations > 0 and first == generations and second == 0
    :sibling => first == 1 and second == 1
    :aunt_or_uncle(generations) => generations > 0 and first == 1 and second == 1 + generations
    :niece_or_nephew(generations) => generations > 0 and first == 1 + generations and second == 1
    :cousin(degree, removed) => {
      degree > 0 and min(first, second) == degree + 1 and max(first, second) == degree + 1 + removed
    }
  }
}

// Whether two children of one parent have the same other parent.
pub type Blood = full | half | unknown

pub fn Blood.of(one: Parents, other: Parents) -> Blood {
  claim (result is :full) == (one == other and one.father is not none and one.mother is not none)

  // An unknown parent makes nobody a full relative, or a half one.
  claim (result is :unknown)
    == (one.father is none or one.mother is none or other.father is none or other.mother is none)

  if [one.father, one.mother, other.father, other.mother].has(none) { return :unknown }
  if one == other { :full } else { :half }
}

// Returns a term such as "great-aunt". The records give nobody's sex, so the first person's role as
// a parent is all that there is to go on.
pub fn Kinship.term(self, role: Side?) -> Text {
  match self {
    :same_person => "self"
    :ancestor(generations) => grand(generations) + by_role(role, "father", "mother", "parent")
    :descendant(generations) => grand(generations) + by_role(role, "son", "daughter", "child")
    :sibling => by_role(role, "brother", "sister", "sibling")
    :aunt_or_uncle(generations) => one_or_both(role, greats(generations - 1), "uncle", "aunt")
    :niece_or_nephew(generations) => one_or_both(role, greats(generations - 1), "nephew", "niece")
    :cousin(degree, 0) => "{ordinal(degree)} cousin"
    :cousin(degree, removed) => "{ordinal(degree)} cousin {times(removed)} removed"
  }
}

fn by_role(role: Side?, male: Str, female: Str, either: Str) -> Text {
  match role {
    some(:father) => male
    some(:mother) => female
    none => either
  }
}

fn one_or_both(role: Side?, prefix: Str, male: Str, female: Str) -> Text {
  prefix + by_role(role, male, female, "{female} or {prefix}{male}")
}

fn grand(generations: Size) -> Text {
  if generations == 1 { "" } else { "{greats(generations - 2)}grand" }
}

fn greats(count: Size) -> Text {
  if count <= 2 { "great-".repeat(count) } else { "{ordinal(count)} great-" }
}

fn times(count: Size) -> Text {
  match count {
    1 => "once"
    2 => "twice"
    else => "{count} times"
  }
}

const ordinals: List<Text> = [
  "first", "second", "third", "fourth", "fifth", "sixth", "seventh", "eighth", "ninth", "tenth",
]

fn ordinal(number: Size) -> Text {
  if ordinals.get(number - 1) is some(word) { return word }
  if number % 100 is 11..=13 { return "{number}th" }
  match number % 10 {
    1 => "{number}st"
    2 => "{number}nd"
    3 => "{number}rd"
    else => "{number}th"
  }
}
