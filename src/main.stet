// The command line, and all of the reading and writing.
import cli
import error
import file_changes { Snapshot }
import io
import ./branch { Branch }
import ./damage { Damage }
import ./explain
import ./family { Family, signature }
import ./inspect
import ./invent
import ./labels { Label }
import ./matching { Matching, Renaming }
import ./merge { Merged, Unsettled }
import ./records { Records }
import ./repeat
import ./report

// Keeps a family tree in a small file, and explains how any two members are related.
type Command =
  | pack(table: cli.FileOrDash, Pack)                     // pack a CSV of id,name,father,mother
  | unpack(family: cli.File)                              // print a packed family as CSV
  | merge(ours: cli.File, theirs: cli.FileOrDash, Merge)  // add another branch's file or table
  | relate(family: cli.File, first: Text, second: Text)   // explain a kinship, given ids or names
  | find(family: cli.File, words: Words)                  // list the names that have these words
  | inspect(family: cli.File)                             // show where a file's bytes go
  | invent(people: u32, Invent)                           // print a made-up family as CSV

type Words = List<Text> where it.size > 0

data Pack {
  out: cli.File,  // where to save the family
}

data Merge {
  out: cli.File,             // where to save the merged family, which may be OURS
  prefix: Text = "",         // put this in front of their ids, unless --ids lists them
  ids: cli.File?,            // a CSV of theirs,ours, which gives some of their people new ids
  prefer: matching.Source?,  // whose parent to keep if they differ, and whose name
}

data Invent {
  seed: Int = 1,  // the same seed gives the same family
}

Command is cli.Cli
Pack is cli.Cli { out as "-o --out" }

Merge is cli.Cli {
  out as "-o --out", prefix as "--prefix TEXT", ids as "--ids TABLE", prefer as "--prefer"
}

Invent is cli.Cli

fn pack(table: Path?, out: Path) {
  // Records that are refused never replace a file, and what's saved is those that were accepted.
  claim before io.save(_, saved) {
    any Records.parse(_) returned source { saved == Family.of(source).encode() }
  }

  claim before create(_, saved) {
    any Records.parse(_) returned source { saved == Family.of(source).encode() }
  }

  claim before io.save(path, saved) {
    any check_replacing(checked, family, is_input) returned _ {
      checked == path and saved == family.encode() and not is_input
    }
  }

  claim never uses files except [files.read, io.save, create, io.open_to_write, io.File.lock]

  if table is some(path) and io.is_same_file(path, out) {
    fail error.other("--out would overwrite the table")
  }

  text = table_text(io.reader_or_stdin(table).read_all())
  family = Family.of(Records.parse(text))
  warn_of_other_columns(text)

  bytes = family.encode()
  turn = wait_for_turn(out)
  if turn is :no_file {
    create(out, bytes)
  } else {
    check_replacing(out, family, is_input: false)
    io.save(out, bytes)
  }

  people = Int(family.links.size()).with_noun("person", "people")
  io.print_error("Packed {people} into {bytes.size.with_commas()} bytes.")
}

fn table_text(take bytes: List<u8>) -> Text {
  bytes.into_text() else fail error.other("the table isn't in UTF-8")
}

fn warn_of_other_columns(text: Str) {
  for column in records.other_columns(text) { io.print_error("{column}") }
}

// Refuses to save the family over a file that has something to lose. A merge has everyone from its
// own inputs, though perhaps under new ids.
fn check_replacing(path: Path, family: Family, is_input: Bool) {
  claim if succeeds {
    every Family.decode(_) returned replaced { family.labels.has_ids_of(replaced.labels) }
  }

  stat = io.stat(path) else return
  if stat.kind is not :file or stat.size == 0 { return }

  // A table that's piped in has no path to compare with --out, so this goes by what's there.
  if io.open(path).read_exact(0, signature.size) != signature {
    fail error.other("--out would overwrite a file that isn't a packed family")
  }

  if is_input { return }
  replaced = Family.decode(io.read(path)) catch Damage(_) { return }
  lost = replaced.labels.missing_from(family.labels)
  if lost.first() is some(first) {
    fail Loss { count: lost.size, first: replaced.labels.get(first) }
  }
}

type Loss { count: Size, first: Label }

Loss is Shown {
  fn text(self) -> Text {
    how_many = if @count == 1 { "1 person," } else { "{@count.with_commas()} people, such as" }
    "--out would lose {how_many} {@first}. Remove the file first, or save elsewhere"
  }
}

// There's no file to lock yet, so this gives way to any save that gets there first.
fn create(path: Path, bytes: [u8]) {
  claim before Snapshot.replace_if_unchanged(seen, _, _, _) { seen.bytes is none }
  claim never uses files except [Snapshot.replace_if_unchanged]

  missing = Snapshot { bytes: none }
  missing.replace_if_unchanged(path, bytes) catch io.Error { reason: :changed, .. } {
    fail error.other("another program has just created --out, so nothing was saved. Try again")
  }
}

type Abandoned {}

// Fails as a save would if no file can be made there, but leaves nothing behind.
fn check_creating(path: Path) {
  io.save_with(path, _ => fail Abandoned {}) catch Abandoned(_) {}
}

fn merge_files(our_file: Path, their_file: Path?, options: Merge) {
  claim before io.save_with(path, _, _) { check_replacing(path, _, _) returned _ }
  claim before io.save_with(_, _, _) { Merged.of returned _ }
  claim before create(_, _) { Merged.of returned _ }
  claim never uses files except [files.read, io.save_with, create, io.open_to_write, io.File.lock]

  out = options.out.path()
  var turn = wait_for_turn(out)  // It may be an input, which another merge is about to add to.

  ours = input("OURS", () => Branch.unpack(io.read(our_file)))
  (theirs, their_stat) = input("THEIRS", () => {
    (contents, stat) = read_with_stat(their_file)
    (parse_theirs(contents, ours), stat)
  })

  var renaming = Renaming { prefix: options.prefix }
  if options.ids is some(file) {
    renaming.listed = input("--ids", () => matching.parse_listed(table_text(io.read(file.path()))))
  }

  matched = Matching.of(ours, theirs, renaming)
  merged = Merged.of(matched, options.prefer) catch Unsettled(unsettled) {
    print(report.of_disagreements(matched, unsettled.disagreements))
    fail unsettled
  }

  added_before = repeat.added_before(matched, merged.records)
  is_repeat = added_before is not none
  family = Family.of(if is_repeat { matched.ours } else { merged.records })
  bytes = family.encode()
  text = if is_repeat {
    report.of_repeat(matched, merged)
  } else {
    report.of_merge(matched, merged)
  }

  is_input = turn.is_for(io.stat(our_file)) or turn.is_for(their_stat)
  if turn is :no_file { turn = wait_for_turn(out) }  // There may be one by now.
  check_replacing(out, family, is_input)

  // The file takes its place only after the report, so no parent changes unless that got out.
  if turn is :no_file {
    check_creating(out)
    io.write_stdout(text)
    create(out, bytes)
  } else {
    io.save_with(out, add => {
      add(bytes)
      io.write_stdout(text)
    })
  }

  if added_before is some(people) { io.print_error(report.of_added_before(matched, people)) }
}

type Turn = locked(io.File) | no_file | not_a_file

fn Turn.is_for(self, stat: io.Stat?) -> Bool {
  self is :locked(file) and stat is some(other) and other.is_same_file(file.stat())
}

// Locks the file, if there is one, until the result is dropped. `io.update` would do this, but it
// can't print.
fn wait_for_turn(path: Path) -> Turn {
  loop {
    stat = io.stat(path) else return :no_file
    if stat.kind is not :file { return :not_a_file }
    file = io.open_to_write(path, create: false)
    file.lock()

    // Whoever had the lock may have put a new file in this one's place.
    if io.stat(path) is some(now) and now.is_same_file(file.stat()) { return :locked(file) }
  }
}

// Reads the file or standard input, which is a file too after `< FILE`.
fn read_with_stat(path: Path?) -> (List<u8>, io.Stat?) {
  if path is some(named) { return (io.reader(named).read_all(), io.stat(named)) }
  file = io.open_stdin() else return (io.stdin().read_all(), none)
  (file.read_all(), file.stat())
}

fn parse_theirs(take bytes: List<u8>, ours: Branch) -> Branch {
  if bytes.starts_with(signature) { return Branch.unpack(bytes) }

  text = bytes.into_text()
    else fail error.other("it's neither a table in UTF-8 nor a family that this version can read")

  theirs = Branch.parse(text, ours)
  warn_of_other_columns(text)
  theirs
}

type BadInput { name: Text, reason: Text }

BadInput is Shown {
  fn text(self) -> Text { "{@name}: {@reason}" }
}

// A merge has three inputs, so a refusal says which one is at fault.
fn input<T, E: Shown>(name: Str, read: fn() -> T fails E) -> T {
  read() catch e { fail BadInput { name, reason: "{e}" } }
}

fn load(file: cli.File) -> Family { Family.decode(io.read(file.path())) }

fn print(text: Str) { io.with_stdout(add => add(text)) }

fn relate(family: Family, first: Str, second: Str) {
  print(explain.relation_between(family, family.identify(first), family.identify(second)))
}

fn find(family: Family, query: Str) {
  people = family.labels.with_words(query)
  if people.is_empty() { fail error.other("no name has those words") }
  io.with_stdout(add => {
    for person in people { add("{family.introduce(person)}\n") }
  })
}

fn run(command: Command) {
  match command {
    :pack(table, options) => pack(table.path(), options.out.path())
    :unpack(file) => print(load(file).to_csv())
    :merge(ours, theirs, options) => merge_files(ours.path(), theirs.path(), options)
    :relate(file, first, second) => relate(load(file), first, second)
    :find(file, words) => find(load(file), words.join(" "))
    :inspect(file) => {
      bytes = io.read(file.path())
      print(inspect.report(Family.decode(bytes), bytes.size))
    }
    :invent(people, options) =>
      io.with_stdout(add => { invent.write_table(people, options.seed, row => add(row)) })
  }
}

fn main() -> u8 {
  command = cli.read<Command>("kin") catch e { return cli.report(e) }
  run(command) catch e {
    io.print_error("kin: {e}")
    return 1
  }

  0
}
