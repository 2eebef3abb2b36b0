// These tests run pack and merge on a simulated machine, and look at what becomes of --out.
import random
import server/scenarios {
  check_all_or_nothing, check_concurrent, read_file_bytes, run_command, write_file,
}
import ./main {
  grown, khoury, merge_rows, pair, refusal, unpacked, with_births, with_branches, with_files,
  with_placeholders, with_tool, would_lose,
}
import ./merge_model { table_of }
import ./samples { heading }

// ## What may be replaced

test "a table that comes by standard input isn't overwritten" with scenarios {
  with_tool(() => {
    expect run_command("pack - -o k.csv", input: khoury)
      == refusal("--out would overwrite a file that isn't a packed family")
    expect read_file_bytes("k.csv") == copy khoury.bytes
  })
}

table Source | operand: Str {
  path       | "grown.csv"
  pipe       | "-"
}

// Returns whether `pack` replaced a file that held these bytes. If not, they must still be there.
fn replaces(source: Source, old_bytes: [u8]) -> Bool {
  write_file("out", old_bytes)
  exit_code = run_command("pack {source.operand} -o out", input: grown).exit_code
  if exit_code == 0 {
    expect run_command("unpack out").stdout.lines().sorted() == grown.lines().sorted()
  } else {
    expect exit_code == 1 and read_file_bytes("out") == copy old_bytes
  }

  exit_code == 0
}

test "pack replaces a family that it adds to, a damaged one or an empty file, but no text" (
  source: Source,
  other: Text,
) with scenarios {
  with_tool(() => {
    packed = read_file_bytes("k.kin") else panic("the example was packed")
    expect replaces(source, packed) and replaces(source, packed[..100]) and replaces(source, "")
    for text in [pair, "KIN,{pair}", "{other}\n"] { expect not replaces(source, text) }
  })
}

test "merge replaces an empty file or a family whose ids it has, and reports only if it can save"
    with scenarios {
  with_branches(() => {
    merge_into = "merge b.kin news.csv --ids apart.csv --prefer ours -o"
    for table in ["news.csv", "apart.csv"] {
      before = read_file_bytes(table)
      expect run_command("{merge_into} {table}")
        == refusal("--out would overwrite a file that isn't a packed family")
      expect read_file_bytes(table) == before
    }

    expect run_command("{merge_into} no/x.kin") == refusal(`"no/x.kin": no such file or folder`)
    write_file("empty", "")
    expect run_command("{merge_into} empty").exit_code == 0
    expect run_command("{merge_into} s.kin").exit_code == 0
    expect read_file_bytes("s.kin") == read_file_bytes("empty")
  })
}

// ## Nobody is lost

test "packing the original table again doesn't lose a birth that was merged since" with scenarios {
  with_tool(() => {
    expect merge_rows("k.kin", ",Salim Khoury,20,").exit_code == 0
    before = read_file_bytes("k.kin")
    corrected = khoury.replace("Saab", "Saad").replace("Farid Khoury,1,", "Farid Khoury,1,3")
    expect run_command("pack - -o k.kin", input: corrected)
      == would_lose("1 person, Salim Khoury [23]")
    expect read_file_bytes("k.kin") == before

    expect run_command("pack - -o k.kin", input: "{corrected}23,,,").exit_code == 0
  })
}

test "a merge doesn't wipe out another family" with scenarios {
  with_tool(() => {
    before = read_file_bytes("k.kin")
    expect run_command("pack pair.csv -o pair.kin").exit_code == 0
    expect run_command("merge pair.kin pair.csv -o k.kin")
      == would_lose("22 people, such as Youssef Khoury [1]")
    expect read_file_bytes("k.kin") == before
  })
}

test "a family is kept even if it has a placeholder parent, but not if it's damaged"
    with scenarios {
  command = each("pack pair.csv -o old.kin", "merge k.kin pair.csv -o old.kin")
  with_tool(() => {
    write_file("old.kin", with_placeholders())
    expect run_command(command).stderr.contains("such as Unknown [0]")
    expect read_file_bytes("old.kin") == with_placeholders()

    write_file("old.kin", with_placeholders()[..50])
    expect run_command(command).exit_code == 0
  })
}

const few_files: List<Text> = ["a.kin", "b.kin", "c.kin"]

// Some of these differ only in their case or their zeros.
const few_ids: List<Text> = ["1", "01", "x", "X", "x1"]

fn ids_in(file: Str) -> List<Text> { unpacked(file).map(row => row.id) }

fn table_with(ids: [Text], name: Str) -> Text {
  table_of(ids.map(id => merge_model.Row { id, name, parents: ["", ""] }))
}

// Runs a command that would save these ids, and expects a refusal just if any other would be lost.
fn check_saving(command: Str, out: Str, new_ids: [Text], is_theirs: Bool) {
  before = read_file_bytes(out)
  lost = if before is none or is_theirs {
    []
  } else {
    unpacked(out).filter(row => not new_ids.has(row.id))
  }

  run = run_command("{command} -o {out}")
  if lost.first() is some(first) {
    how_many = if lost.size == 1 { "1 person," } else { "{lost.size} people, such as" }
    expect run == would_lose("{how_many} {first.name} [{first.id}]")
    expect read_file_bytes(out) == before
  } else {
    expect run.exit_code == 0 and Set.of(ids_in(out)) == Set.of(new_ids)
  }
}

test "a save is refused just if it would take an id out of a family other than THEIRS" (seed: u32)
    with scenarios {
  var rng = random.new(seed)
  with_files([], () => {
    for step in 0..12 {
      out = few_files[if step < 2 { step } else { rng.below(3) }]
      if step < 2 or rng.chance(0.5) {
        ids = few_ids.filter(_ => rng.chance(0.6))
        write_file("t.csv", table_with(ids, ["Maya", "MAYA"][rng.below(2)]))
        check_saving("pack t.csv", out, ids, is_theirs: false)
      } else {
        (ours, theirs) = (few_files[rng.below(2)], few_files[rng.below(2)])
        prefix = ["", "x"][rng.below(2)]
        ids = ids_in(ours) + ids_in(theirs).map(id => prefix + id)
        check_saving("merge {ours} ./{theirs} --prefix '{prefix}'", out, ids, out == theirs)
      }
    }
  })
}

// ## When something fails

test "no parent changes if the report can't be printed" with scenarios {
  with_branches(() => {
    before = read_file_bytes("b.kin")
    process =
      scenarios.start_command("merge b.kin news.csv -o b.kin --prefer theirs --ids apart.csv")
    process.close_output()
    expect process.wait_for_exit(1m) == 1
    expect read_file_bytes("b.kin") == before
  })
}

test "whatever fails, the file is the old family or the new one" with scenarios {
  out = each("k.kin", "new.kin")
  with_tool(() => check_all_or_nothing("pack grown.csv -o {out}", reads: ["unpack {out}"]))
}

test "whatever fails, the file is our family or the merged one" with scenarios {
  out = each("b.kin", "new.kin")
  with_branches(() => {
    check_all_or_nothing("merge b.kin s.kin -o {out} --prefix BR", reads: ["unpack {out}"])
  })
}

// ## Taking turns

table Concurrent | arguments: Str {
  write          | "pack grown.csv -o k.kin"
  read           | "unpack k.kin"
}

test "two commands at once act as if one ran after the other" (
  first: Concurrent,
  second: Concurrent,
) with scenarios {
  with_tool(() => check_concurrent(first.arguments, second.arguments))
}

test "two merges into one file take turns, so neither loses the other's people" with scenarios {
  second = each(
    "merge b.kin s.kin -o b.kin --prefix SP",
    "merge b.kin s.kin -o x.kin --prefix SP",
    "unpack b.kin",
  )
  with_branches(() => {
    check_concurrent("merge b.kin s.kin -o b.kin --prefix BR", second)
  })
}

test "births that are merged at the same time are numbered in turn" with scenarios {
  with_births(() => {
    write_file("maya.csv", "{heading},Maya Khoury,007,9\n")
    write_file("other.csv", "{heading},{each("Maya", "Nour")} Khoury,007,9\n")
    check_concurrent("merge o.kin maya.csv -o o.kin", "merge o.kin other.csv -o o.kin")
  })
}

// Each of these saves someone whom the others lack.
test "two saves at once lose nobody, even if the file is new" with scenarios {
  out = each("a.kin", "new.kin")
  first = each("pack b.csv", "merge a.kin b.csv")
  second = each("pack c.csv", "merge a.kin c.csv")
  with_files([], () => {
    expect run_command("pack - -o a.kin", input: table_with(["a"], "Maya")).exit_code == 0
    for id in ["b", "c"] { write_file("{id}.csv", table_with(["a", id], "Maya")) }
    check_concurrent("{first} -o {out}", "{second} -o {out}", busy: ["Try again"])
  })
}
