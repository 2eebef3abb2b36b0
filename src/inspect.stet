// Shows what's in a family file, and where its bytes go.
import ./family { Family }

const max_people_drawn = 40  // Their parentheses fill a line.

pub fn report(family: Family, file_size: Size) -> Text {
  links = family.links
  people = Int(links.size())
  var text = "{people.with_noun("person", "people")} in {file_size.with_commas()} bytes\n"
  if people == 0 { return text }

  text.add(cost("fathers", people, (edit bytes) => links.fathers.write(edit bytes)))
  text.add(cost("mothers", people, (edit bytes) => links.mothers.write(edit bytes)))
  text.add(cost("permutation", people, (edit bytes) => links.to_mothers.write(edit bytes)))
  text.add(cost("ids and names", people, (edit bytes) => family.labels.write(edit bytes)))
  if people > max_people_drawn { return text }

  nodes = List.filled_by(people, person => "{links.to_mothers.get(u32(person))}")
  text.add("\nfathers      {links.fathers.parentheses()}\n")
  text.add("mothers      {links.mothers.parentheses()}\n")
  text.add("permutation  {nodes.join(" ")}\n")
  text
}

fn cost(part: Str, people: Size, write: fn(edit List<u8>)) -> Text {
  var bytes = List<u8>()
  write(edit bytes)
  bits_each = (8.0 * F64(bytes.size) / F64(people)).to_fixed(1)
  size = bytes.size.with_commas()
  "  {part.pad_end(13)} {size.pad_start(11)} bytes {bits_each.pad_start(6)} bits each\n"
}
