// The rules of saving a family: wait for a turn at the file, check that it has nothing to lose, and
// then create or replace it.
import error
import file_changes { Snapshot }
import io
import ./damage { Damage }
import ./family { Family, signature }
import ./labels { Label }

// The right to save at a path. If there's a file, other saves wait until this is used or dropped.
pub type Turn { path: Path, found: Found }

type Found = locked(io.File) | no_file | not_a_file

pub fn wait_for_turn(path: Path) -> Turn { Turn { path, found: lock(path) } }

// Saves the family, and returns its size in bytes.
//
// `merged_files` may be replaced whatever ids they have, since a merge has everyone from its own
// inputs, though perhaps under new ids. The `report` is printed before the file takes its place, so
// no parent changes unless that got out.
pub fn Turn.save(
  take self,
  family: Family,
  merged_files: [io.Stat] = [],
  report: Str? = none,
) -> Size {
  claim before io.save(_, saved) { saved == family.encode() and report is none }
  claim before create(_, saved) { saved == family.encode() }
  claim if report is none { io.save_with never called }
  claim never uses files except [
    files.read,
    io.save,
    io.save_with,
    create,
    io.open_to_write,
    io.File.lock,
  ]

  // No file is replaced unchecked, and only a merge can be let off the check of its ids.
  claim before io.save(path, _) { check_replacing(path, family, _) returned _ }
  claim before io.save_with(path, _, _) { check_replacing(path, family, _) returned _ }
  claim before check_replacing(_, _, was_merged) { not was_merged or merged_files.size > 0 }

  bytes = family.encode()

  // A file that has appeared since the turn began wasn't locked while the merge read its inputs, so
  // it never counts as one of them.
  was_merged = merged_files.any(file => @has_locked(file))
  if @found is :no_file { @found = lock(@path) }
  check_replacing(@path, family, was_merged)

  if @found is :no_file {
    if report is some(text) {
      check_creating(@path)
      io.write_stdout(text)
    }

    create(@path, bytes)
  } else if report is some(text) {
    io.save_with(@path, add => {
      add(bytes)
      io.write_stdout(text)
    })
  } else {
    io.save(@path, bytes)  // Unlike `save_with`, this can write to a device such as /dev/stdout.
  }

  bytes.size
}

fn Turn.has_locked(self, file: io.Stat) -> Bool {
  @found is :locked(locked) and file.is_same_file(locked.stat())
}

// Locks the file, if there is one, until the result is dropped. `io.update` would do this, but it
// can't print.
fn lock(path: Path) -> Found {
  loop {
    stat = io.stat(path) else return :no_file
    if stat.kind is not :file { return :not_a_file }
    file = io.open_to_write(path, create: false)
    file.lock()

    // Whoever had the lock may have put a new file in this one's place.
    if io.stat(path) is some(now) and now.is_same_file(file.stat()) { return :locked(file) }
  }
}

// Refuses to save the family over a file that has something to lose.
fn check_replacing(path: Path, family: Family, was_merged: Bool) {
  claim if succeeds {
    every Family.decode(_) returned replaced { family.labels.has_ids_of(replaced.labels) }
  }

  stat = io.stat(path) else return
  if stat.kind is not :file or stat.size == 0 { return }

  // A table that's piped in has no path to compare with --out, so this goes by what's there.
  if io.open(path).read_exact(0, signature.size) != signature {
    fail error.other("--out would overwrite a file that isn't a packed family")
  }

  if was_merged { return }
  replaced = Family.decode(io.read(path)) catch Damage(_) { return }
  lost = replaced.labels.missing_from(family.labels)
  if lost.first() is some(first) {
    fail Loss { count: lost.size, first: replaced.labels.get(first) }
  }
}

type Loss { count: Size, first: Label }

Loss is Shown {
  fn text(self) -> Text {
    how_many = if @count == 1 { "1 person," } else { "{@count.with_commas()} people, such as" }
    "--out would lose {how_many} {@first}. Remove the file first, or save elsewhere"
  }
}

// There's no file to lock yet, so this gives way to any save that gets there first.
fn create(path: Path, bytes: [u8]) {
  claim before Snapshot.replace_if_unchanged(seen, _, _, _) { seen.bytes is none }
  claim never uses files except [Snapshot.replace_if_unchanged]

  missing = Snapshot { bytes: none }
  missing.replace_if_unchanged(path, bytes) catch io.Error { reason: :changed, .. } {
    fail error.other("another program has just created --out, so nothing was saved. Try again")
  }
}

type Abandoned {}

// Fails as a save would if no file can be made there, but leaves nothing behind.
fn check_creating(path: Path) {
  io.save_with(path, _ => fail Abandoned {}) catch Abandoned(_) {}
}
