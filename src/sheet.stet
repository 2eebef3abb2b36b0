// Reads CSV as people and spreadsheets write it.
import csv
import unicode
import ./showing

// A table in strict CSV, whose first row has been read, and of which `n` columns are wanted.
pub type Sheet<n> {
  text: Text,
  separator: csv.Separator,
  headings: List<Text>,  // in lower case
  wanted: [Size; n],     // places among the headings
}

pub data MissingColumn { name: Text }

MissingColumn is Shown {
  fn text(self) -> Text { "the first row has no column called {@name}" }
}

const separators: List<csv.Separator> = [',', ';', '\t', '|']
const bytes_sampled = 1 << 16  // This saves repairing a large table once for each separator.

// The separator is the one that finds these columns. The other rows may hold any text, so they
// have no say.
pub fn Sheet.of(text: Str, columns: [Text; n]) -> Sheet<n> {
  separator = separators.max_by(candidate => columns_found(text, candidate, columns))
    else panic("there are separators")

  strict = repaired(text, separator)
  var reader = csv.reader(strict, separator)
  headings = read_headings(edit reader)
  if columns.any(name => headings.count(heading => heading == name) > 1) {
    fail csv.ParseError { line: reader.line, kind: :duplicate_column }
  }

  var wanted: [Size; n] = [0; n]
  for column, name in columns {
    wanted[column] = headings.find(name) else fail MissingColumn { name }
  }

  Sheet { text: strict, separator, headings, wanted }
}

fn columns_found(text: Str, separator: csv.Separator, columns: [Text]) -> Int {
  sample = repaired(text.first_bytes(bytes_sampled), separator)
  var reader = csv.reader(sample, separator)
  headings = read_headings(edit reader) catch _ { return 0 }
  columns.count(name => headings.has(name))
}

// Drops the spaces around quoted cells. It's much quicker to look for a quote first.
fn repaired(text: Str, separator: csv.Separator) -> Text {
  if not text.has('"') { return text }
  csv.repair(text, separator, csv.Leniency { trim_around_quotes: true })
}

fn read_headings(edit reader: csv.Reader) -> List<Text> {
  if not next_row(edit reader) { return [] }
  reader.row.map(cell => unicode.trim(cell).lower_ascii())
}

// Skips rows that are blank, as spreadsheets write them. Returns false at the end.
fn next_row(edit reader: csv.Reader) -> Bool {
  while reader.next() {
    if not reader.row.all(cell => cell.is_blank()) { return true }
  }

  false
}

// Passes on each later row's line number and its wanted cells, without the spaces around them.
pub fn Sheet.each_row<n, E>(self, visit: fn(Size, [Str; n]) fails E) {
  @each_whole_row((line, cells) => {
    var picked: [Str; n] = [""; n]
    for column, place in @wanted { picked[column] = unicode.trim(cells[place]) }
    visit(line, picked)
  })
}

// Here there's a cell for each heading, as it was written.
fn Sheet.each_whole_row<n, E>(self, visit: fn(Size, [Text]) fails E) {
  var reader = csv.reader(@text, @separator)
  _ = read_headings(edit reader)
  while next_row(edit reader) {
    if reader.row.size != @headings.size {
      fail csv.ParseError { line: reader.line, kind: :wrong_cell_count }
    }

    visit(reader.line, reader.row)
  }
}

// A column that isn't wanted. Columns are numbered from 1.
pub type LeftOut = named(heading: Text) | unnamed(number: Size)

LeftOut is Shown {
  fn text(self) -> Text {
    match self {
      :named(heading) => "The column {showing.quoted(heading)} is left out."
      :unnamed(number) => "Column {number} has no heading, and is left out."
    }
  }
}

// Spreadsheets write columns that have neither a heading nor contents, and those don't count.
pub fn Sheet.left_out(self) -> List<LeftOut> {
  var is_used = @headings.map(heading => not heading.is_empty())
  if is_used.has(false) {
    @each_whole_row((_, cells) => {
      for place, cell in cells {
        if not cell.is_blank() { is_used[place] = true }
      }
    })
  }

  var others = List<LeftOut>()
  for place, heading in @headings {
    if not is_used[place] or @wanted.has(place) { continue }
    others.push(if heading.is_empty() { :unnamed(place + 1) } else { :named(heading) })
  }

  others
}
