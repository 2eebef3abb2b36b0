// The command line, and all of the reading and writing apart from saving a family (saving.stet).
import cli
import error
import io
import ./branch { Branch }
import ./explain
import ./family { Family, signature }
import ./inspect
import ./invent
import ./matching { Matching, Renaming }
import ./merge { Merged, Unsettled }
import ./outcome { Outcome }
import ./records { Records }
import ./report
import ./saving { Turn }

// Keeps a family tree in a small file, and explains how any two members are related.
type Command =
  | pack(table: cli.FileOrDash, Pack)                     // pack a CSV of id,name,father,mother
  | unpack(family: cli.File)                              // print a packed family as CSV
  | merge(ours: cli.File, theirs: cli.FileOrDash, Merge)  // add another branch's file or table
  | relate(family: cli.File, first: Text, second: Text)   // explain a kinship, given ids or names
  | find(family: cli.File, words: Words)                  // list the names that have these words
  | inspect(family: cli.File)                             // show where a file's bytes go
  | invent(people: u32, Invent)                           // print a made-up family as CSV

type Words = List<Text> where it.size > 0

data Pack {
  out: cli.File,  // where to save the family
}

data Merge {
  out: cli.File,             // where to save the merged family, which may be OURS
  prefix: Text = "",         // put this in front of their ids, unless --ids lists them
  ids: cli.File?,            // a CSV of theirs,ours, which gives some of their people new ids
  prefer: matching.Source?,  // whose parent to keep if they differ, and whose name
}

data Invent {
  seed: Int = 1,  // the same seed gives the same family
}

Command is cli.Cli
Pack is cli.Cli { out as "-o --out" }

Merge is cli.Cli {
  out as "-o --out", prefix as "--prefix TEXT", ids as "--ids TABLE", prefer as "--prefer"
}

Invent is cli.Cli

fn pack(table: Path?, out: Path) {
  // Records that are refused never replace a file, and what's saved is those that were accepted.
  claim before Turn.save(_, saved, merged_files, report) {
    merged_files.is_empty()
      and report is none
      and any Records.parse(_) returned source { saved.encode() == Family.of(source).encode() }
  }

  claim never uses files except [files.read, Turn.save, io.open_to_write, io.File.lock]

  if table is some(path) and io.is_same_file(path, out) {
    fail error.other("--out would overwrite the table")
  }

  text = table_text(io.reader_or_stdin(table).read_all())
  family = Family.of(Records.parse(text))
  warn_of_other_columns(text)

  size = saving.wait_for_turn(out).save(family)
  people = Int(family.links.size()).with_noun("person", "people")
  io.print_error("Packed {people} into {size.with_commas()} bytes.")
}

fn table_text(take bytes: List<u8>) -> Text {
  bytes.into_text() else fail error.other("the table isn't in UTF-8")
}

fn warn_of_other_columns(text: Str) {
  for column in records.other_columns(text) { io.print_error("{column}") }
}

fn merge_files(our_file: Path, their_file: Path?, options: Merge) {
  // Only a merge that was accepted is saved, and never without a report.
  claim before Turn.save(_, _, _, report) { Merged.of returned _ and report is not none }
  claim never uses files except [files.read, Turn.save, io.open_to_write, io.File.lock]

  // This comes first, since OUT may be an input that another merge is about to add to.
  turn = saving.wait_for_turn(options.out.path())

  (matched, their_stat) = match_inputs(our_file, their_file, options)
  merged = Merged.of(matched, options.prefer) catch Unsettled(unsettled) {
    print(report.of_disagreements(matched, unsettled.disagreements))
    fail unsettled
  }

  outcome = Outcome.of(matched, merged)
  merged_files = [io.stat(our_file), their_stat].filter_map(stat => stat)
  _ = turn.save(outcome.family, merged_files, outcome.report)
  if outcome.warning is some(warning) { io.print_error(warning) }
}

// Reads a merge's inputs. Returns who is who in them, and which file THEIRS was, if any.
fn match_inputs(our_file: Path, their_file: Path?, options: Merge) -> (Matching, io.Stat?) {
  ours = input("OURS", () => Branch.unpack(io.read(our_file)))
  (theirs, their_stat) = input("THEIRS", () => {
    (contents, stat) = read_with_stat(their_file)
    (parse_theirs(contents, ours), stat)
  })

  var renaming = Renaming { prefix: options.prefix }
  if options.ids is some(file) {
    renaming.listed = input("--ids", () => matching.parse_listed(table_text(io.read(file.path()))))
  }

  (Matching.of(ours, theirs, renaming), their_stat)
}

// Reads the file or standard input, which is a file too after `< FILE`.
fn read_with_stat(path: Path?) -> (List<u8>, io.Stat?) {
  if path is some(named) { return (io.reader(named).read_all(), io.stat(named)) }
  file = io.open_stdin() else return (io.stdin().read_all(), none)
  (file.read_all(), file.stat())
}

fn parse_theirs(take bytes: List<u8>, ours: Branch) -> Branch {
  if bytes.starts_with(signature) { return Branch.unpack(bytes) }

  text = bytes.into_text()
    else fail error.other("it's neither a table in UTF-8 nor a family that this version can read")

  theirs = Branch.parse(text, ours)
  warn_of_other_columns(text)
  theirs
}

type BadInput { name: Text, reason: Text }

BadInput is Shown {
  fn text(self) -> Text { "{@name}: {@reason}" }
}

// A merge has three inputs, so a refusal says which one is at fault.
fn input<T, E: Shown>(name: Str, read: fn() -> T fails E) -> T {
  read() catch e { fail BadInput { name, reason: "{e}" } }
}

fn load(file: cli.File) -> Family { Family.decode(io.read(file.path())) }

fn print(text: Str) { io.with_stdout(add => add(text)) }

fn relate(family: Family, first: Str, second: Str) {
  print(explain.relation_between(family, family.identify(first), family.identify(second)))
}

fn find(family: Family, query: Str) {
  people = family.labels.with_words(query)
  if people.is_empty() { fail error.other("no name has those words") }
  io.with_stdout(add => {
    for person in people { add("{family.introduce(person)}\n") }
  })
}

fn run(command: Command) {
  match command {
    :pack(table, options) => pack(table.path(), options.out.path())
    :unpack(file) => print(load(file).to_csv())
    :merge(ours, theirs, options) => merge_files(ours.path(), theirs.path(), options)
    :relate(file, first, second) => relate(load(file), first, second)
    :find(file, words) => find(load(file), words.join(" "))
    :inspect(file) => {
      bytes = io.read(file.path())
      print(inspect.report(Family.decode(bytes), bytes.size))
    }
    :invent(people, options) =>
      io.with_stdout(add => { invent.write_table(people, options.seed, row => add(row)) })
  }
}

fn main() -> u8 {
  command = cli.read<Command>("kin") catch e { return cli.report(e) }
  run(command) catch e {
    io.print_error("kin: {e}")
    return 1
  }

  0
}
