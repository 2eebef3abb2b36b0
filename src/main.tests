// These tests run the real main on a simulated machine. So do those in questions.tests (find and
// relate), merge_command.tests and saving.tests.
import codec
import server/scenarios { CommandResult, read_file_bytes, run_command, write_file }
import ./merge_model { rows_of }
import ./samples { heading }

// ## Helpers for all of those files

// Runs a test's commands on a machine that has just these files.
pub fn with_files(files: [(Str, [u8])], scene: fn()) {
  scenarios.run(main, autostart: false, files: files, scene)
}

pub fn refusal(message: Str) -> CommandResult {
  CommandResult { exit_code: 1, stderr: "kin: {message}\n" }
}

pub fn would_lose(people: Str) -> CommandResult {
  refusal("--out would lose {people}. Remove the file first, or save elsewhere")
}

pub fn unpacked(file: Str) -> List<merge_model.Row> { rows_of(run_command("unpack {file}").stdout) }

// Merges a table, which is given without its heading, into a family. OUT is that file by default.
pub fn merge_rows(ours: Str, rows: Str, out: Str? = none, options: Str = "") -> CommandResult {
  run_command("merge {ours} - -o {out else ours} {options}", input: heading + rows)
}

// ## Machines that start with a family

pub const khoury: Str = embed "../examples/khoury.csv"
pub const pair = "{heading}n,Nadia,,\nm,Maya,,n\n"
pub const grown = "{khoury}23,Salim Khoury,20,\n"

// Runs a test's commands on a machine where the example has been packed as k.kin.
pub fn with_tool(scene: fn()) {
  files: [(Str, [u8])] = [("k.csv", khoury), ("grown.csv", grown), ("pair.csv", pair)]
  with_files(files, () => {
    expect run_command("pack k.csv -o k.kin").exit_code == 0
    scene()
  })
}

// An earlier version packed this from "0,Unknown,,", "1,Maya,0,?" and "?,,,".
pub fn with_placeholders() -> List<u8> {
  codec.from_hex(
    "4b494e0103000000d3ffffffffffffffcdffffffffffffff021803013000013f0000022400000102"
      + "0307556e6b6e6f776e044d617961000000022401000000000100000000ff9c9c13"
  ) else panic("it's hex")
}

pub const beirut = heading + """
  1,Youssef Khoury,,
  2,Mariam Saab,,
  3,Salma Karam,,
  4,Boutros Khoury,1,2
  5,Antoun Khoury,1,
  6,Maya Khoury,4,
  7,Farid Khoury,1,3
  8,Lina Khoury,7,
  """

const brazil = heading + """
  1,José Cury,,
  2,MARIAM SAAB,,
  3,Antônio Cury,1,2
  4,Beatriz Souza,,
  5,João Cury,3,4
  """

const news = "{heading}7,Farid Khoury,,2\n8,Omar Khoury,4,\n9,Lina Khoury,7,\n"

// Runs a test's commands on a machine where the two branches have been packed as b.kin and s.kin.
pub fn with_branches(scene: fn()) {
  files: [(Str, [u8])] = [
    ("news.csv", news),
    ("pairs.csv", "theirs,ours\n1,1\n2,2\n3,5\n"),
    ("apart.csv", "theirs,ours\n8,10\n"),
  ]

  with_files(files, () => {
    expect run_command("pack - -o b.kin", input: beirut).exit_code == 0
    expect run_command("pack - -o s.kin", input: brazil).exit_code == 0
    scene()
  })
}

const before_births = heading + """
  1,Youssef Khoury,,
  2,Mariam Saab,,
  007,Farid Khoury,1,2
  9,Salma Karam,,
  12,Lina Khoury,007,9
  BR40,Ana Cury,,
  """

pub const births = ",Omar Khoury,007,9\n,,,\n ,Rima Khoury,007,9\n"

// Runs a test's commands on a machine where o.kin has that family, with the births merged in.
pub fn with_births(scene: fn()) {
  with_files([], () => {
    expect run_command("pack - -o o.kin", input: before_births).exit_code == 0
    expect merge_rows("o.kin", births) == CommandResult {
      stdout: """
        New id: Omar Khoury [13]
        New id: Rima Khoury [14]
        Added: 2. In both: 0. Blanks filled: 0.

        """,
    }

    scene()
  })
}

// ## pack and unpack

test "unpack gives back every row" with scenarios {
  with_tool(() => {
    expect run_command("unpack k.kin").stdout.lines().sorted() == khoury.lines().sorted()
  })
}

test "pack reads standard input, and says which columns it leaves out" with scenarios {
  with_tool(() => {
    expect run_command("pack - -o one.kin", input: "id,name,father,mother,born\n1,Maya,,,1990")
      == CommandResult {
        stderr: "The column \"born\" is left out.\nPacked 1 person into 57 bytes.\n",
      }
  })
}

test "pack says that it leaves out a column that has no heading" with scenarios {
  with_tool(() => {
    expect run_command("pack - -o one.kin", input: "id,name,father,mother,,\n1,Maya,,,,1990")
      == CommandResult {
        stderr: "Column 6 has no heading, and is left out.\nPacked 1 person into 57 bytes.\n",
      }
  })
}

data Extra { has_heading: Bool, is_filled: [Bool; 2] }

test "there's a warning for each other column that has anything in it" (extras: [Extra; 3])
    with scenarios {
  var rows: List<Text> = pair.lines().map(line => "{line}"), warnings = ""
  for index, extra in extras {
    rows[0].add(if extra.has_heading { ",c{index}" } else { "," })
    for row, is_filled in extra.is_filled {
      rows[1 + row].add(if is_filled { ",x" } else { ", " })
    }

    if extra.has_heading {
      warnings.add("The column \"c{index}\" is left out.\n")
    } else if extra.is_filled.has(true) {
      warnings.add("Column {5 + index} has no heading, and is left out.\n")
    }
  }

  with_tool(() => {
    expect run_command("pack - -o pair.kin", input: rows.join("\n"))
      == CommandResult { stderr: "{warnings}Packed 2 people into 68 bytes.\n" }
  })
}

test "someone who is their own ancestor is refused, and the old file stays" with scenarios {
  with_tool(() => {
    before = read_file_bytes("k.kin")
    expect run_command("pack - -o k.kin", input: khoury.replace("Wadad Aoun,,", "Wadad Aoun,12,"))
      == refusal(
        "Wadad Aoun [5] would be their own ancestor: Wadad Aoun [5], child of Elias Khoury [12], "
          + "child of Layla Haddad [10], child of Wadad Aoun [5]"
      )
    expect read_file_bytes("k.kin") == before
  })
}

test "a placeholder that's a parent is refused, and nothing is written" with scenarios {
  (rows, placeholder) = each(
    ("0,Unknown,,\n1,Maya Khoury,0,\n2,Pedro Silva,0,\n", "Unknown [0]"),
    ("1,Youssef Khoury,,\n2,Farid Khoury,1,?\n?,,,\n", "[?]"),
    ("0,Unknown,0,0\n1,Maya Khoury,0,0\n", "Unknown [0]"),  // It's the cause of the other flaws.
  )

  with_tool(() => {
    expect run_command("pack - -o t.kin", input: heading + rows) == refusal(
      "{placeholder} is a placeholder, and can't be a parent. Leave the parent's cell empty or, "
        + "for one real person, use another id or name"
    )
    expect read_file_bytes("t.kin") is none
  })
}

test "a file that was packed with placeholders as parents still opens" with scenarios {
  with_tool(() => {
    write_file("old.kin", with_placeholders())
    expect run_command("unpack old.kin").stdout == "{heading}0,Unknown,,\n1,Maya,0,?\n?,,,\n"
    expect run_command("find old.kin maya").stdout == "Maya [1], child of Unknown [0] and [?]\n"
    expect run_command("relate old.kin 0 1").stdout
      .starts_with("Unknown [0] is related to Maya [1] as father.")
  })
}

test "the wrong file is refused" with scenarios {
  with_tool(() => {
    expect run_command("pack k.csv -o ./k.csv") == refusal("--out would overwrite the table")
    expect run_command("pack k.kin -o x.kin") == refusal("the table isn't in UTF-8")
    expect run_command("unpack k.csv") == refusal("can't use this file: it isn't a family file")
    expect run_command("unpack x") == refusal(`"x": no such file or folder`)
    expect run_command("pack k.csv").exit_code == 2
  })
}

test "a reader that goes away ends the tool with 141" with scenarios {
  with_tool(() => {
    process = scenarios.start_command("unpack k.kin")
    process.close_output()
    expect process.wait_for_exit(1m) == 141
  })
}

// ## invent and inspect

test "a made-up family can be packed and asked about" with scenarios {
  with_tool(() => {
    table = run_command("invent 200 --seed 7").stdout
    expect run_command("pack - -o made-up.kin", input: table).exit_code == 0
    expect run_command("relate made-up.kin 1 200").stdout.contains("great-grandfather")
    expect run_command("invent -1").exit_code == 2
  })
}

test "inspect draws a small family's forests" with scenarios {
  with_tool(() => {
    expect run_command("pack pair.csv -o pair.kin").exit_code == 0
    expect run_command("inspect pair.kin").stdout == """
      2 people in 68 bytes
        fathers                 8 bytes   32.0 bits each
        mothers                 8 bytes   32.0 bits each
        permutation             2 bytes    8.0 bits each
        ids and names          38 bytes  152.0 bits each

      fathers      ()()
      mothers      (())
      permutation  0 1

      """
  })
}

test "a family of nobody is still a family" with scenarios {
  with_tool(() => {
    expect run_command("pack - -o none.kin", input: run_command("invent 0").stdout).exit_code == 0
    expect run_command("inspect none.kin").stdout == "0 people in 32 bytes\n"
    expect run_command("relate none.kin 1 2") == refusal(`nobody has the id or the name "1"`)
  })
}

test "a large family's namesakes and parentheses don't flood the screen" with scenarios {
  table = heading + List.filled_by(41, id => "{id},Ali,,\n").join("")
  with_tool(() => {
    expect run_command("pack - -o ali.kin", input: table).exit_code == 0
    lines = run_command("relate ali.kin Ali 0").stderr.lines()
    expect lines.size == 12 and lines.last() == "The find command lists them all."
    expect run_command("find ali.kin Ali").stdout.lines().size == 41
    expect run_command("inspect ali.kin").stdout.lines().size == 5
  })
}

// ## Several commands on one family

const saades = heading + """
  1,Youssef Khoury,,
  2,,,
  3,Elias Khoury,1,2
  4,Samir Khoury,1,2
  5,Lúcia Haddad,,
  6,Rami Sa´ade,,5
  7,Hala Sa`ade,6,
  8,Nabil Saʿade,6,
  9,Wafa Saʾade,6,
  10,Abdel Karim Khoury,3,
  11,Abd el-Karim Khoury,4,
  """

test "a family grows by merges, loses nobody and is searched" with scenarios {
  theirs = ",Nabil Saade,6,\n12,Tanios Khoury,,5\n2,Mariam Saab,,\n6,Rami Sa'ade,,\n"
  cousins = "12,Tanios Khoury,4,\n76,Lina Khoury,4,\n5,Lúcia Haddad,1,\n"
  with_files([("apart.csv", "theirs,ours\n12,77\n")], () => {
    expect run_command("pack - -o o.kin", input: saades).exit_code == 0
    expect merge_rows("o.kin", ",Tanios Khoury,3,").stdout
      == "New id: Tanios Khoury [12]\nAdded: 1. In both: 0. Blanks filled: 0.\n"
    expect run_command("pack - -o o.kin", input: saades)
      == would_lose("1 person, Tanios Khoury [12]")

    expect merge_rows("o.kin", theirs, out: "all.kin").stdout == """
      Filled: Tanios Khoury [12], mother: Lúcia Haddad [5]
      Filled: Mariam Saab [2], name: Mariam Saab
      New id: Nabil Saade [13]
      Perhaps recorded twice: Nabil Saʿade [8] and Nabil Saade [13]
      Added: 1. In both: 3. Blanks filled: 2.

      """

    // Neither refusal tells of Lúcia's father, since he isn't filled in.
    disputed = merge_rows("o.kin", cousins)
    expect disputed.exit_code == 1 and disputed.stderr.ends_with("Next free id: 77\n")
    expect disputed.stdout
      == "Tanios Khoury [12], father: ours Elias Khoury [3], theirs Samir Khoury [4]\n"
    expect merge_rows("o.kin", cousins, out: "all.kin", options: "--ids apart.csv")
      == would_lose("1 person, Nabil Saade [13]")

    expect run_command("find o.kin Saade").stdout.lines() == [
      "Rami Sa´ade [6], child of Lúcia Haddad [5]",
      "Hala Sa`ade [7], child of Rami Sa´ade [6]",
      "Nabil Saʿade [8], child of Rami Sa´ade [6]",
      "Wafa Saʾade [9], child of Rami Sa´ade [6]",
    ]
    expect run_command("find o.kin 'Abd el-Karim Khoury'").stdout.lines() == [
      "Abdel Karim Khoury [10], child of Elias Khoury [3]",
      "Abd el-Karim Khoury [11], child of Samir Khoury [4]",
    ]
  })
}

const double_cousins = """
  ID;Name;Born;Father;Mother
  1;Youssef Khoury;1880;;
  2;Mariam Saab;;;
  3;Tanios Haddad;;;
  4;Wadad Aoun;;;
  5;Boutros Khoury;;1;2
  6;Nadia Khoury;;1;2
  7;Georges Haddad;;3;4
  8;Layla Haddad;;3;4
  9;Elias Khoury;;5;8
  10;Rima Haddad;;7;6
  11; Khoury, Maya ;1990;9;10
  """

test "a spreadsheet's family is asked about, merged into, and saved over another branch's"
    with scenarios {
  files: [(Str, [u8])] = [("ours.csv", double_cousins), ("ids.csv", "theirs,ours\nj,1\n")]
  with_files(files, () => {
    packed = run_command("pack ours.csv -o o.kin")
    expect packed.exit_code == 0 and packed.stdout == "" and packed.stderr.contains("born")
    expect run_command("relate o.kin 'Elias Khoury' 'Rima Haddad'").stdout == """
      Elias Khoury [9] is related to Rima Haddad [10] as double first cousin.

      Nearest shared ancestors:
        Youssef Khoury [1]
        Mariam Saab [2]
        Tanios Haddad [3]
        Wadad Aoun [4]

      As first cousin, through Youssef Khoury [1] and Mariam Saab [2]:
        Elias Khoury [9]
          -> father  Boutros Khoury [5]
          -> parents Youssef Khoury [1] and Mariam Saab [2]
        Rima Haddad [10]
          -> mother  Nadia Khoury [6]
          -> parents Youssef Khoury [1] and Mariam Saab [2]

      As first cousin, through Tanios Haddad [3] and Wadad Aoun [4]:
        Elias Khoury [9]
          -> mother  Layla Haddad [8]
          -> parents Tanios Haddad [3] and Wadad Aoun [4]
        Rima Haddad [10]
          -> father  Georges Haddad [7]
          -> parents Tanios Haddad [3] and Wadad Aoun [4]

      """

    expect run_command("relate o.kin 2 11").stdout == """
      Mariam Saab [2] is related to Khoury, Maya [11] as great-grandmother.

      Nearest shared ancestor:
        Mariam Saab [2]

      As great-grandmother, through Mariam Saab [2]:
        Khoury, Maya [11]
          -> father  Elias Khoury [9]
          -> father  Boutros Khoury [5]
          -> mother  Mariam Saab [2]
        or, just as near, from Khoury, Maya [11]
          -> mother  Rima Haddad [10]
          -> mother  Nadia Khoury [6]
          -> mother  Mariam Saab [2]

      """

    again = merge_rows("o.kin", `,"Khoury, Maya",9,10`)
    expect again.exit_code == 0 and again.stdout == "Added: 0. In both: 1. Blanks filled: 0.\n"
    expect again.stderr.starts_with("Already added: Khoury, Maya [11]\n")
    expect merge_rows("o.kin", ",Omar Khoury,9,10\n,Lina Khoury,77,10\n")
      == refusal(`THEIRS: line 3: neither this table nor OURS has the id "77"`)

    theirs = "{heading}j,José Cury,,\na,Antônio Cury,j,\nn,Ana Cury,a,\n"
    expect run_command("pack - -o t.kin", input: theirs).exit_code == 0
    expect run_command("merge o.kin t.kin -o t.kin --prefix BR --ids ids.csv --prefer theirs")
      == CommandResult {
        stdout: """
          Youssef Khoury [1], name: ours Youssef Khoury, theirs José Cury; kept theirs
          Added: 2. In both: 1. Blanks filled: 0.

          """,
      }

    expect run_command("unpack t.kin").stdout == heading + """
      1,José Cury,,
      5,Boutros Khoury,1,2
      9,Elias Khoury,5,8
      11,"Khoury, Maya",9,10
      6,Nadia Khoury,1,2
      BRa,Antônio Cury,1,
      BRn,Ana Cury,BRa,
      2,Mariam Saab,,
      3,Tanios Haddad,,
      7,Georges Haddad,3,4
      10,Rima Haddad,7,6
      8,Layla Haddad,3,4
      4,Wadad Aoun,,

      """
  })
}
