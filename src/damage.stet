// The ways in which the bytes of a family file can be wrong.

pub table Damage | message: Str {
  truncated      | "a part of it is cut short"
  bad_width      | "its numbers are wider than 32 bits"
  unbalanced     | "the parentheses of a forest don't match"
  not_one_to_one | "its two forests aren't tied together one to one"
  bad_label      | "a name or an id can't be read"
}
