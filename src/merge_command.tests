// These tests run merge on a simulated machine. Those of what it may replace are in saving.tests.
import random
import server/scenarios { CommandResult, read_file_bytes, run_command, write_file }
import ./main {
  beirut, births, khoury, merge_rows, refusal, unpacked, with_births, with_branches, with_files,
  with_placeholders, with_tool,
}
import ./merge_model { rows_of, table_of }
import ./samples { heading }

// ## Two branches

test "two branches whose ids collide are joined" with scenarios {
  with_branches(() => {
    expect run_command("merge b.kin s.kin -o all.kin --prefix BR --ids pairs.csv")
      == CommandResult {
        stdout: """
          Youssef Khoury [1], name: ours Youssef Khoury, theirs José Cury; kept ours
          Antoun Khoury [5], name: ours Antoun Khoury, theirs Antônio Cury; kept ours
          Filled: Antoun Khoury [5], mother: Mariam Saab [2]
          Added: 2. In both: 3. Blanks filled: 1.

          """,
      }

    expect run_command("relate all.kin 7 BR5").stdout == """
      Farid Khoury [7] is related to João Cury [BR5] as half uncle.

      Nearest shared ancestor:
        Youssef Khoury [1]

      As half uncle, through Youssef Khoury [1]:
        Farid Khoury [7]
          -> father  Youssef Khoury [1]
        João Cury [BR5]
          -> father  Antoun Khoury [5]
          -> father  Youssef Khoury [1]

      """
  })
}

test "a birth is added from standard input, and other columns get pack's warning" with scenarios {
  with_branches(() => {
    expect run_command(
      "merge b.kin - -o b.kin",
      input: "id;name;father;mother;born\n9;Nour;7;6;2027",
    )
      == CommandResult {
        stdout: "Added: 1. In both: 0. Blanks filled: 0.\n",
        stderr: "The column \"born\" is left out.\n",
      }

    expect run_command("unpack b.kin").stdout.lines().sorted()
      == "{beirut}\n9,Nour,7,6".lines().sorted()
  })
}

test "an unsettled disagreement is reported with the rest, and nothing is written" with scenarios {
  with_branches(() => {
    before = read_file_bytes("b.kin")
    expect run_command("merge b.kin news.csv -o b.kin --prefer theirs") == CommandResult {
      exit_code: 1,
      stdout: """
        Farid Khoury [7], mother: ours Salma Karam [3], theirs Mariam Saab [2]; kept theirs
        Lina Khoury [8], name: ours Lina Khoury, theirs Omar Khoury
        Lina Khoury [8], father: ours Farid Khoury [7], theirs Boutros Khoury [4]; kept theirs

        """,
      stderr: """
        kin: the two sides disagree, so nothing was merged.
        To settle a name, list that person in --ids: with our id if it's one person, or with a new id if it's two.
        But they may be two people with one id. To part them, list theirs in --ids with a free id.
        Next free id: 10

        """,
    }

    expect run_command("merge b.kin news.csv -o b.kin --ids apart.csv") == CommandResult {
      exit_code: 1,
      stdout: "Farid Khoury [7], mother: ours Salma Karam [3], theirs Mariam Saab [2]\n",
      stderr: """
        kin: the two sides disagree, so nothing was merged.
        To settle the parents, give --prefer ours or --prefer theirs.
        But they may be two people with one id. To part them, list theirs in --ids with a free id.
        Next free id: 11

        """,
    }

    expect read_file_bytes("b.kin") == before
  })
}

test "--ids parts two babies, and someone who may be recorded twice stays" with scenarios {
  with_branches(() => {
    expect run_command("merge b.kin news.csv -o b.kin --prefer theirs --ids apart.csv").stdout
      == """
        Farid Khoury [7], mother: ours Salma Karam [3], theirs Mariam Saab [2]; kept theirs
        Perhaps recorded twice: Lina Khoury [8] and Lina Khoury [9]
        Added: 2. In both: 1. Blanks filled: 0.

        """

    expect run_command("find b.kin farid").stdout
      == "Farid Khoury [7], child of Youssef Khoury [1] and Mariam Saab [2]\n"
    expect run_command("find b.kin lina").stdout.lines().size == 2
  })
}

test "a loop that neither side has alone is refused, with no report" with scenarios {
  with_branches(() => {
    before = read_file_bytes("b.kin")
    loop_rows = "{heading}1,Youssef Khoury,7,\n" + each("", "7,,,2\n")
    expect run_command("merge b.kin - -o b.kin --prefer ours", input: loop_rows) == refusal(
      "Youssef Khoury [1] would be their own ancestor: Youssef Khoury [1], "
        + "child of Farid Khoury [7], child of Youssef Khoury [1]"
    )
    expect read_file_bytes("b.kin") == before
  })
}

test "a refusal says which input is at fault, and writes nothing" with scenarios {
  damaged = "can't use this file: it was changed or cut short after it was packed"
  placeholder = "is a placeholder, and can't be a parent. Leave the parent's cell empty or, "
    + "for one real person, use another id or name"

  with_branches(() => {
    packed = read_file_bytes("s.kin") else panic("it was packed")
    write_file("cut.kin", packed[..50])
    write_file("later.kin", concat(["KIN", [2], packed[4..]]))
    write_file("old.kin", with_placeholders())
    write_file("unknown.csv", "{heading}?,,,\n1,,?,\n")
    write_file("stranger.csv", "{heading}9,,77,\n")
    cases: List<(Text, Text)> = [
      ("cut.kin s.kin", "OURS: {damaged}"),
      ("news.csv s.kin", "OURS: can't use this file: it isn't a family file"),
      ("old.kin s.kin --prefix BR", "OURS: Unknown [0] {placeholder}"),
      ("b.kin cut.kin", "THEIRS: {damaged}"),
      (
        "b.kin later.kin",
        "THEIRS: it's neither a table in UTF-8 nor a family that this version can read",
      ),
      ("b.kin old.kin --prefix BR", "THEIRS: Unknown [0] {placeholder}"),
      ("b.kin unknown.csv --prefix BR", "THEIRS: [?] {placeholder}"),
      ("b.kin stranger.csv", `THEIRS: line 2: neither this table nor OURS has the id "77"`),
      ("b.kin s.kin --ids news.csv", "--ids: the first row has no column called theirs"),
      ("b.kin s.kin --ids apart.csv", `--ids lists "8", but none of their people has that id`),
    ]

    for (arguments, message) in cases {
      expect run_command("merge {arguments} -o x.kin") == refusal(message)
    }

    expect run_command("merge b.kin s.kin -o x.kin --prefer both").exit_code == 2
    expect read_file_bytes("x.kin") is none
  })
}

// ## Rows with no id

test "newborns get the next numbers, however long those are" with scenarios {
  with_births(() => {
    expect run_command("find o.kin Rima").stdout
      == "Rima Khoury [14], child of Farid Khoury [007] and Salma Karam [9]\n"

    long = ",Nour Haddad,099999999999999999999,12\n099999999999999999999,Georges Haddad,,\n"
    expect merge_rows("o.kin", long) == CommandResult {
      stdout: "New id: Nour Haddad [100000000000000000000]\nAdded: 2. In both: 0. Blanks filled: 0.\n",
    }
  })
}

test "a new id has no prefix, and is told between the disagreements and warnings" with scenarios {
  rows = """
    ,Pedro Cury,2,3
    1,José Cury,,
    2,Antônio Cury,1,
    3,Clara Lima,,
    50,Lina Khoury,007,9
    """

  with_births(() => {
    write_file("ids.csv", "theirs,ours\n1,1\n3,20\n")
    expect merge_rows("o.kin", rows, out: "all.kin", options: "--prefix BR --ids ids.csv")
      == CommandResult {
        stdout: """
          Youssef Khoury [1], name: ours Youssef Khoury, theirs José Cury; kept ours
          New id: Pedro Cury [21]
          Perhaps recorded twice: Lina Khoury [12] and Lina Khoury [BR50]
          Added: 4. In both: 1. Blanks filled: 0.

          """,
      }

    expect run_command("find all.kin Pedro").stdout
      == "Pedro Cury [21], child of Antônio Cury [BR2] and Clara Lima [20]\n"
  })
}

test "a merge that's refused gives out no id" with scenarios {
  with_births(() => {
    expect merge_rows("o.kin", ",Maya Khoury,007,9\n,,007,9\n", out: "no.kin")
      == refusal("THEIRS: line 3: a row with no id needs a name")
    expect merge_rows("o.kin", ",Maya Khoury,9,\n", out: "no.kin")
      == refusal("Salma Karam [9] is recorded as both a father and a mother")

    disputed = merge_rows("o.kin", ",Elias Khoury,007,9\n12,Lina Khoury,007,2\n", out: "no.kin")
    expect disputed.exit_code == 1
    expect disputed.stdout
      == "Lina Khoury [12], mother: ours Salma Karam [9], theirs Mariam Saab [2]\n"
    expect read_file_bytes("no.kin") is none
  })
}

test "the same births again change nobody, and it's said who they were taken for" with scenarios {
  with_births(() => {
    expect merge_rows("o.kin", births, out: "again.kin") == CommandResult {
      stdout: "Added: 0. In both: 2. Blanks filled: 0.\n",
      stderr: """
        Already added: Omar Khoury [13]
        Already added: Rima Khoury [14]
        To add someone else with the same name and parents, give their row an id.

        """,
    }

    expect read_file_bytes("again.kin") == read_file_bytes("o.kin")
  })
}

test "any other namesake is a new person, with a warning" with scenarios {
  with_births(() => {
    expect merge_rows("o.kin", ",Omar Khoury,007,9\n") == CommandResult {
      stdout: """
        New id: Omar Khoury [15]
        Perhaps recorded twice: Omar Khoury [13] and Omar Khoury [15]
        Added: 1. In both: 0. Blanks filled: 0.

        """,
    }
  })
}

// ## Two babies with one id

// Runs a test's commands where k.kin and other.kin have each numbered a Youssef Khoury as 23.
fn with_two_babies(other_parents: Str, scene: fn()) {
  with_tool(() => {
    expect run_command("pack k.csv -o other.kin").exit_code == 0
    expect merge_rows("k.kin", ",Youssef Khoury,20,").exit_code == 0
    expect merge_rows("other.kin", ",Youssef Khoury,{other_parents}").exit_code == 0
    scene()
  })
}

test "when two babies become one, the report shows who" with scenarios {
  with_two_babies(",21", () => {
    expect run_command("merge k.kin other.kin -o k.kin").stdout == """
      Filled: Youssef Khoury [23], mother: Lúcia Khoury [21]
      Added: 0. In both: 23. Blanks filled: 1.

      """
  })
}

test "a refused merge says how to keep both babies" with scenarios {
  with_two_babies("17,", () => {
    expect merge_rows("k.kin", ",Lina Khoury,,19").exit_code == 0
    expect run_command("merge k.kin other.kin -o k.kin").stderr == """
      kin: the two sides disagree, so nothing was merged.
      To settle the parents, give --prefer ours or --prefer theirs.
      But they may be two people with one id. To part them, list theirs in --ids with a free id.
      Next free id: 25

      """

    write_file("apart.csv", "theirs,ours\n23,25\n")
    expect run_command("merge k.kin other.kin -o k.kin --ids apart.csv").exit_code == 0
    expect unpacked("k.kin").sorted_by(row => row.id)
      == rows_of("{khoury}23,Youssef Khoury,20,\n24,Lina Khoury,,19\n25,Youssef Khoury,17,")
        .sorted_by(row => row.id)
  })
}

// ## Against a plain model

fn check_against_model(take case: merge_model.Case, packs_theirs: Bool) {
  write_file("ours", "")
  write_file("theirs.kin", "")
  expect run_command("pack - -o ours", input: table_of(case.ours)).exit_code == 0
  case.ours = unpacked("ours")
  write_file("theirs", table_of(case.theirs))
  var theirs = "theirs"
  if packs_theirs and run_command("pack theirs -o theirs.kin").exit_code == 0 {
    (theirs, case.theirs) = ("theirs.kin", unpacked("theirs.kin"))
  }

  write_file("ids", "theirs,ours\n" + case.ids.map((from, to) => "{from},{to}\n").join(""))
  var command = "merge ours {theirs} -o ours --ids ids --prefix '{case.prefix}'"
  if case.prefer != "" { command.add(" --prefer {case.prefer}") }

  expected = case.outcome()
  run = run_command(command)
  expect run.stdout == expected.report.map(line => "{line}\n").join("")
  expect run.exit_code == if expected.family is none { 1 } else { 0 }
  expect run.stderr.contains("may be two people") == (expected.free_id is not none)
  if expected.free_id is some(id) { expect run.stderr.ends_with("\nNext free id: {id}\n") }
  merged = unpacked("ours")
  expect merged.sorted_by(row => row.id)
    == (expected.family else case.ours).sorted_by(row => row.id)

  // Whatever the model says, each cell of ours that was empty and no longer is has a line.
  for was in case.ours {
    now = merged.first_where(row => row.id == was.id) else panic("our people are kept")
    (before, after) = ([was.name] + was.parents, [now.name] + now.parents)
    for cell, topic in ["name", "father", "mother"] {
      lines = run.stdout.lines().filter(line => line.contains("[{was.id}], {topic}: "))
      expect lines.count(line => line.starts_with("Filled: "))
        == Int(before[cell] == "" and after[cell] != "")
    }
  }

  // The same merge again changes nobody.
  _ = run_command(command)
  expect unpacked("ours") == merged
}

test "a merge agrees with a plain model, and a second one changes nobody" (seed: u32)
    with scenarios {
  var rng = random.new(seed)
  with_files([], () => {
    for _ in 0..10 {
      check_against_model(merge_model.any_case(edit rng), rng.chance(0.5))
    }
  })
}

test "rows with no id agree with the model, even after some of them were merged" (seed: u32)
    with scenarios {
  var rng = random.new(seed)
  with_files([], () => {
    for _ in 0..4 {
      var case = merge_model.any_case(edit rng)
      case.add_births(edit rng)
      check_against_model(case, false)

      // This is a repeat, or just short of one.
      case.ours = unpacked("ours")
      match rng.below(4) {
        0 => {}
        1 => rng.shuffle(edit case.theirs)
        2 => _ = case.theirs.remove(rng.below(case.theirs.size))
        else => case.prefer = "theirs"
      }

      check_against_model(case, false)
    }
  })
}
