// The ways in which the bytes of a family file can be wrong.

pub table Damage | message: Str {
  other_format   | "it isn't a family file"
  other_version  | "it's from another version of kin"
  bad_checksum   | "it was changed or cut short after it was packed"
  truncated      | "a part of it is cut short"
  bad_width      | "its numbers are wider than 32 bits"
  unbalanced     | "the parentheses of a forest don't match"
  not_one_to_one | "its two forests aren't tied together one to one"
  bad_label      | "a name or an id can't be read"
  bad_id         | "an id is empty, or two people have the same one"
}

Damage is Shown {
  fn text(self) -> Text { "can't use this file: {@message}" }
}
