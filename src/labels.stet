// Everyone's id and name, in a few bytes each.
//
// A family repeats its names, so a name is cut into its first word, its middle and its last word,
// and each piece is stored as its place in a dictionary. An id such as I0042 is cut into a stem,
// I00, which is stored the same way, and a number.
//
// Saved as the stems, the numbers and the three pieces of the names, in that order. Each list of
// numbers or codes is saved as a series (series.stet).
import cursor { Cursor }
import leb128
import parallel
import unicode
import ./damage { Damage }
import ./pedigree { Person }
import ./series
import ./showing
import ./spelling

pub data Label { id: Text, name: Text }

Label is Shown {
  fn text(self) -> Text {
    (name, id) = (showing.name(@name), showing.cell(@id))
    if name.is_empty() { "[{id}]" } else { "{name} [{id}]" }
  }
}

// A row of THEIRS may leave its id empty, to be given a number in the merge.
pub fn Label.lacks_id(self) -> Bool {
  claim result == (@id == "")

  @id.is_empty()
}

// Whether the row stands for anyone who isn't known, and not for one person.
pub fn Label.is_placeholder(self) -> Bool {
  name = unicode.trim_where(@name, char => char.is_space() or spelling.is_direction_mark(char))
  means_unknown(@id) or means_unknown(name)
}

fn means_unknown(cell: Str) -> Bool { cell == "?" or cell.equals_no_case_ascii("unknown") }

pub type Labels {
  stems: Column,
  numbers: List<u32>,
  firsts: Column,
  middles: Column,
  lasts: Column,
}
  claim @stems.codes.size == @numbers.size and @firsts.codes.size == @numbers.size
  claim @middles.codes.size == @numbers.size and @lasts.codes.size == @numbers.size

pub spec fn Labels.size(self) -> Int { @numbers.size }

// Whether the person's pieces add up to this id and this name.
pub spec fn Labels.spell(self, person: Person, label: Label) -> Bool {
  person < @size()
    and label.id.bytes == @stems.text(person) + digits(@numbers[person])
    and label.name.bytes == @firsts.text(person) + @middles.text(person) + @lasts.text(person)
}

pub spec fn Labels.id_of(self, person: Int) -> [u8] {
  require 0 <= person < @size()

  @stems.text(person) + digits(@numbers[person])
}

pub spec fn Labels.has_id(self, id: [u8]) -> Bool {
  any person in 0..@size() { @id_of(person) == id }
}

// Whether every id of the other family is in this one.
pub spec fn Labels.has_ids_of(self, other: Labels) -> Bool {
  every person in 0..other.size() { @has_id(other.id_of(person)) }
}

pub fn Labels.of(labels: [Label]) -> Labels {
  require labels.size <= u32.max_value()
  claim result.size() == labels.size
  claim every person, label in labels { result.spell(u32(person), label) }

  Labels {
    stems: Column.of(labels.map(label => cut_id(label.id).0)),
    numbers: labels.map(label => cut_id(label.id).1),
    firsts: Column.of(labels.map(label => cut_name(label.name).first)),
    middles: Column.of(labels.map(label => cut_name(label.name).middle)),
    lasts: Column.of(labels.map(label => cut_name(label.name).last)),
  }
}

pub fn Labels.id(self, person: Person) -> Text {
  claim result.bytes == @id_of(person)

  number = @numbers[person]
  if number == 0 { @stems.get(person) } else { "{@stems.get(person)}{number}" }
}

pub fn Labels.name(self, person: Person) -> Text {
  "{@firsts.get(person)}{@middles.get(person)}{@lasts.get(person)}"
}

pub fn Labels.get(self, person: Person) -> Label {
  claim @spell(person, result)

  Label { id: @id(person), name: @name(person) }
}

pub fn Labels.with_id(self, id: Str) -> List<Person> {
  (stem, number) = cut_id(id)
  @everyone_who(person => @numbers[person] == number and @stems.get(person) == stem)
}

// Returns the people whose ids nobody has in the other family.
pub fn Labels.missing_from(self, other: Labels) -> List<Person> {
  claim every person in result { person < @size() and not other.has_id(@id_of(person)) }
  claim every person in 0..@size() { other.has_id(@id_of(person)) or result.has(u32(person)) }

  kept = Set.of(List.filled_by(other.numbers.size, person => other.id(u32(person))))
  @everyone_who(person => not kept.has(@id(person)))
}

// Returns the people who have this whole name, however it's spelled and spaced.
pub fn Labels.with_name(self, name: Str) -> List<Person> {
  wanted = spelling.unspaced(name)
  if wanted.is_empty() { return [] }
  @everyone_named(spelled => spelling.is_whole(spelled, wanted))
}

// Returns the people whose names have each word of the query, and all that `with_name` does.
pub fn Labels.with_words(self, query: Str) -> List<Person> {
  claim every person in @with_name(query) { result.has(person) }

  wanted = spelling.plain(query)
  (words, whole) = (wanted.words().list(), spelling.unspaced(query))
  if whole.is_empty() { return [] }
  @everyone_named(spelled => {
    spelling.is_whole(spelled, whole) or words.all(word => spelling.has_word(spelled, word))
  })
}

// Respelling is the slow part, so it's done to the dictionaries and not to each person's name. Even
// those can have an entry for everyone.
fn Labels.everyone_named(self, matches: pure fn(Str) -> Bool) -> List<Person> {
  claim every person in result { person < @size() and matches(@plain_name(person)) }
  claim every person in 0..@size() {
    if matches(@plain_name(u32(person))) { result.has(u32(person)) }
  }

  firsts = parallel.map(@firsts.entries, entry => spelling.plain(entry))
  middles = parallel.map(@middles.entries, entry => spelling.plain(entry))
  lasts = parallel.map(@lasts.entries, entry => spelling.plain(entry))
  var name = ""
  @everyone_who(person => {
    name.clear()
    name.add(firsts[@firsts.codes[person]])
    name.add(middles[@middles.codes[person]])
    name.add(lasts[@lasts.codes[person]])
    matches(name)
  })
}

// Only claims call this, since it respells the pieces anew for each person.
fn Labels.plain_name(self, person: Person) -> Text {
  spelling.plain(@firsts.get(person))
    + spelling.plain(@middles.get(person))
    + spelling.plain(@lasts.get(person))
}

fn Labels.everyone_who(self, matches: fn(Person) -> Bool) -> List<Person> {
  var people = List<Person>()
  for person in u32(0)..u32(@numbers.size) {
    if matches(person) { people.push(person) }
  }

  people
}

pub spec fn Labels.saved(self) -> [u8] {
  @stems.saved() + series.saved(@numbers) + @firsts.saved() + @middles.saved() + @lasts.saved()
}

pub fn Labels.write(self, edit output: List<u8>) {
  claim output == old output + @saved()

  @stems.write(edit output)
  series.write(@numbers, edit output)
  @firsts.write(edit output)
  @middles.write(edit output)
  @lasts.write(edit output)
}

pub fn Labels.read(edit input: Cursor, size: u32) -> Labels fails Damage {
  claim if succeeds { result.size() == size }
  claim every sent: Labels {
    if sent.size() == size and (old input.rest).starts_with(sent.saved()) {
      succeeds and result == sent and old input.rest == sent.saved() + input.rest
    }
  }

  stems = Column.read(edit input, size)
  numbers = series.read(edit input, size)
  firsts = Column.read(edit input, size)
  middles = Column.read(edit input, size)
  Labels { stems, numbers, firsts, middles, lasts: Column.read(edit input, size) }
}

// Any nine digits fit in a u32. An id's earlier digits stay in its stem.
const max_digits = 9

// Returns the stem and the number, which has no leading zeros. It's 0 if the id is all stem.
fn cut_id(id: Str) -> (Str, u32) {
  claim id.bytes == result.0.bytes + digits(result.1)

  var stem_size = id.size, number = 0, unit = 1
  for at in reverse max(id.size - max_digits, 0)..id.size {
    invariant at <= stem_size <= id.size and unit == ten_to(id.size - at)
    invariant every byte in id.bytes[at..] { digit_of(byte) < 10 }
    invariant number == value_of_digits(id.bytes[at..], 10)
      and id.bytes[stem_size..] == digits(number)

    digit = id[at].to_digit(10) else break
    proof {
      first_digit_counts(id.bytes[at..])
      one_decimal(id.bytes[at..])
    }

    if digit > 0 { stem_size = at }
    number += digit * unit
    unit *= 10
  }

  (id[..stem_size], u32(number))
}

spec fn digits(number: Int) -> [u8] {
  if number > 0 { decimal(number) } else { [] }
}

spec fn ten_to(count: Int) -> Int {
  if count <= 0 { 1 } else { 10 * ten_to(count - 1) }
}

proof fn first_digit_counts(text: [u8]) {
  require text.size > 0
  claim value_of_digits(text, 10)
    == digit_of(text[0]) * ten_to(text.size - 1) + value_of_digits(text[1..], 10)

  if text.size > 1 { first_digit_counts(text[..text.size - 1]) }
}

// The middle has all of the spaces, so the three pieces add up to exactly the name.
type Pieces { first: Str, middle: Str, last: Str }

fn cut_name(name: Str) -> Pieces {
  claim name.bytes == result.first.bytes + result.middle.bytes + result.last.bytes

  (first, _) = name.cut(' ')
  last = name.cut_last(' ').1 else ""
  Pieces { first, middle: name[first.size..name.size - last.size], last }
}

// A text for each person, where many are the same.
//
// Saved as the number of entries, each entry after its length, and then the codes. The number and
// the lengths are in LEB128.
type Column { entries: List<Text>, codes: List<u32> }
  claim every code in @codes { code < @entries.size }

spec fn Column.text(self, person: Int) -> [u8] {
  require 0 <= person < @codes.size

  @entries[@codes[person]].bytes
}

fn Column.of(texts: [Str]) -> Column {
  claim result.codes.size == texts.size
  claim every person, text in texts { result.text(person) == text.bytes }

  var dictionary = Map<Text, u32>(), codes = List<u32>()
  for person, text in texts {
    invariant every place, entry in dictionary.entry_list() { entry.value == place }
    invariant codes.size == person and every done, code in codes {
      code < dictionary.size and dictionary.entry_list()[code].key == texts[done]
    }

    unused = u32(dictionary.size)
    codes.push(dictionary.get_or_insert(text, unused))
  }

  Column { entries: dictionary.keys(), codes }
}

fn Column.get(self, person: Person) -> Str { @entries[@codes[person]] }

spec fn Column.saved(self) -> [u8] { saved_entries(@entries) + series.saved(@codes) }

spec fn saved_entries(entries: [Text]) -> [u8] {
  leb128.encoding(entries.size) + entries.flat_map(saved_entry)
}

spec fn saved_entry(entry: Text) -> [u8] { leb128.encoding(entry.size) + entry.bytes }

fn Column.write(self, edit output: List<u8>) {
  claim output == old output + @saved()

  leb128.put(edit output, u64(@entries.size))
  for done, entry in @entries {
    invariant output
      == old output + leb128.encoding(@entries.size) + @entries[..done].flat_map(saved_entry)

    cursor.put_length_prefixed(edit output, entry)
  }

  series.write(@codes, edit output)
}

fn Column.read(edit input: Cursor, size: u32) -> Column fails Damage {
  claim if succeeds { result.codes.size == size }
  claim every sent: Column {
    if sent.codes.size == size and (old input.rest).starts_with(sent.saved()) {
      succeeds and result == sent and old input.rest == sent.saved() + input.rest
    }
  }

  entries = read_entries(edit input)
  codes = series.read(edit input, size)
  if codes.any(code => code >= entries.size) { fail :bad_label }
  Column { entries, codes }
}

fn read_entries(edit input: Cursor) -> List<Text> fails Damage {
  claim every sent: List<Text> {
    if (old input.rest).starts_with(saved_entries(sent)) {
      succeeds and result == sent and old input.rest == saved_entries(sent) + input.rest
    }
  }

  var entries = List<Text>()
  count = input.varint_size() catch _ { fail :truncated }
  for done in 0..count {
    invariant every sent: List<Text> {
      if (old input.rest).starts_with(saved_entries(sent)) {
        count == sent.size
          and entries == sent[..done]
          and old input.rest
            == leb128.encoding(count) + sent[..done].flat_map(saved_entry) + input.rest
      }
    }

    entries.push(read_entry(edit input))
  }

  entries
}

fn read_entry(edit input: Cursor) -> Text fails Damage {
  claim every sent: Text {
    if (old input.rest).starts_with(saved_entry(sent)) {
      succeeds and result == sent and old input.rest == saved_entry(sent) + input.rest
    }
  }

  entry = input.length_prefixed() catch _ { fail :truncated }
  entry.utf8() else fail :bad_label
}
