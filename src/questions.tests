// These tests run find and relate on a simulated machine.
import server/scenarios { CommandResult, run_command }
import ./main { merge_rows, refusal, with_tool }
import ./samples { heading }

const levantine = heading + """
  1,Youssef Khoury,,
  2,,,
  3,Abdel Karim Khoury,1,2
  4,Salma El-Khoury,1,2
  5,Elias Khoury,3,
  6,Antoun Khoury,5,9
  7,Samir Khoury,6,
  8,Maya Khoury,7,4
  9,Rima Yazbek,,
  10,\u{200f}عبد الله خوري\u{200f},5,9
  11,Unknown,5,9
  12,Rami Sa’ade,,4
  """

// Runs a test's commands on a machine where that family has been packed as f.kin.
fn with_levantine(scene: fn()) {
  with_tool(() => {
    expect run_command("pack - -o f.kin", input: levantine).exit_code == 0
    scene()
  })
}

// ## Finding someone

test "find tells namesakes apart" with scenarios {
  with_tool(() => {
    expect run_command("find k.kin khoury YOUS").stdout.lines() == [
      "Youssef Khoury [1]",
      "Youssef Khoury [20], child of Elias Khoury [12] and Grace Walker [18]",
    ]
    expect run_command("find k.kin نور").stdout == "نور خوري [22], child of Samir Khoury [17]\n"
    expect run_command("find k.kin maya haddad") == refusal("no name has those words")
  })
}

test "a name is found whatever its spacing, hyphens and apostrophes" with scenarios {
  with_levantine(() => {
    expect run_command("find f.kin Abdelkarim").stdout
      == "Abdel Karim Khoury [3], child of Youssef Khoury [1] and [2]\n"
    expect run_command("find f.kin Elkhoury").stdout
      == "Salma El-Khoury [4], child of Youssef Khoury [1] and [2]\n"
    expect run_command("find f.kin Saade").stdout
      == "Rami Sa’ade [12], child of Salma El-Khoury [4]\n"
    expect run_command("find f.kin عبدالله").stdout.contains("[10]")
    expect run_command("find f.kin maya").stdout
      == "Maya Khoury [8], child of Samir Khoury [7] and Salma El-Khoury [4]\n"
    expect run_command("relate f.kin 'rami saade' 'Salma El Khoury'").stdout == """
      Rami Sa’ade [12] is related to Salma El-Khoury [4] as child.

      Nearest shared ancestor:
        Salma El-Khoury [4]

      As child, through Salma El-Khoury [4]:
        Rami Sa’ade [12]
          -> mother  Salma El-Khoury [4]

      """
  })
}

test "a mark that's typed for an apostrophe counts as one, and is shown as written" with scenarios {
  name = "Rami Sa{each("´", "`", "ʿ", "ʾ")}ade"
  table = "{heading}1,Farid,,\n2,{name},1,\n"
  with_tool(() => {
    expect run_command("pack - -o s.kin", input: table).exit_code == 0
    expect run_command("find s.kin Saade").stdout == "{name} [2], child of Farid [1]\n"
    expect run_command(`relate s.kin "Rami Sa'ade" 1`).stdout.starts_with("{name} [2] is related")
    expect merge_rows("s.kin", "2,Rami Sa'ade,1,").exit_code == 0
    expect run_command("unpack s.kin").stdout == table
    expect merge_rows("s.kin", ",Rami Sa'ade,1,").stdout
      .contains("Perhaps recorded twice: {name} [2] and Rami Sa'ade [3]\n")
  })
}

test "a query with nothing left matches nobody, even someone with no name" with scenarios {
  with_levantine(() => {
    expect run_command("find f.kin ’-") == refusal("no name has those words")
    expect run_command("relate f.kin 1 '’ -'") == refusal(`nobody has the id or the name "’ -"`)
  })
}

test "relate never guesses who is meant" with scenarios {
  with_tool(() => {
    expect run_command("relate k.kin 19 Maya") == refusal(`nobody has the id or the name "Maya"`)
    expect run_command("relate k.kin 'Youssef Khoury' 19") == refusal("""
      2 people are called "Youssef Khoury", so give one of their ids:
        Youssef Khoury [1]
        Youssef Khoury [20], child of Elias Khoury [12] and Grace Walker [18]
      """)
    expect run_command("relate k.kin 19 'Maya Khoury'")
      == CommandResult { stdout: "Maya Khoury [19] and Maya Khoury [19] are the same person.\n" }
  })
}

test "find lists all the namesakes that relate counts, however they're spaced" with scenarios {
  namesakes = List.filled_by(12, id => "{id},Abdel Karim Khoury,,\n").join("")
  table = "{heading}{namesakes}12,Abd el-Karim Khoury,,\n13,Abdel Karim Khoury Saab,,"
  with_tool(() => {
    expect run_command("pack - -o n.kin", input: table).exit_code == 0
    expect run_command("relate n.kin 'Abd el-Karim Khoury' 0").stderr.contains("13 people")
    expect run_command("find n.kin Abd el-Karim Khoury").stdout
      == List.filled_by(12, id => "Abdel Karim Khoury [{id}]\n").join("")
        + "Abd el-Karim Khoury [12]\n"
  })
}

// ## Direction marks

test "a name's direction marks aren't shown, but unpack gives them back" with scenarios {
  with_levantine(() => {
    expect run_command("find f.kin عبدالله").stdout
      == "عبد الله خوري [10], child of Elias Khoury [5] and Rima Yazbek [9]\n"
    expect run_command("relate f.kin '\u{200f}نور خوري\u{200f}' 1")
      == refusal(`nobody has the id or the name "نور خوري"`)
    expect run_command("unpack f.kin").stdout.lines().sorted() == levantine.lines().sorted()
  })
}

// Returns all that the commands say, in answers and in refusals, with this around every name.
fn transcript(around: Str) -> List<CommandResult> {
  name = "{around}نور {around}خوري{around}"
  var said = List<CommandResult>()
  for rows in [
    "1,{name},,\n1,,,",
    "1,{name},1,",
    "1,{name},,\n2,,1,1",
    "1,{around}Unknown{around},,\n2,,1,",
    "1,{name},,\n2,{around},,\n3,{name},1,2\n4,Maya{around},1,2",
  ] {
    packed = run_command("pack - -o m.kin", input: heading + rows)
    if packed.exit_code != 0 { said.push(packed) }
  }

  for command in ["find m.kin '{name}'", "relate m.kin 3 maya", "relate m.kin '{name}' 4"] {
    said.push(run_command(command))
  }

  said
}

test "direction marks in names change nothing that's said" with scenarios {
  mark = each("\u{61c}", "\u{200f}", "\u{202b}\u{202c}", "\u{2067}\u{2069}")
  with_tool(() => {
    expect transcript(mark).map(said => said.exit_code) == [1, 1, 1, 1, 0, 0, 1]
    expect transcript(mark) == transcript("")
  })
}

test "an id that's refused for its direction marks is shown with them" with scenarios {
  with_levantine(() => {
    expect run_command("relate f.kin \u{200f}10 1")
      == refusal("nobody has the id or the name \"\u{fffd}10\"")
  })
}

// ## Explaining a kinship

test "relate shows every equally close line" with scenarios {
  with_tool(() => {
    expect run_command("relate k.kin 'maya khoury' 'Lucia Khoury'").stdout == """
      Maya Khoury [19] is related to Lúcia Khoury [21] as double second cousin, and as half second cousin.

      Nearest shared ancestors:
        Youssef Khoury [1]
        Mariam Saab [2]
        Tanios Haddad [4]
        Wadad Aoun [5]

      As second cousin, through Youssef Khoury [1] and Mariam Saab [2]:
        Maya Khoury [19]
          -> father  Elias Khoury [12]
          -> father  Boutros Khoury [6]
          -> parents Youssef Khoury [1] and Mariam Saab [2]
        Lúcia Khoury [21]
          -> mother  Rima Haddad [13]
          -> mother  Nadia Khoury [7]
          -> parents Youssef Khoury [1] and Mariam Saab [2]

      As second cousin, through Tanios Haddad [4] and Wadad Aoun [5]:
        Maya Khoury [19]
          -> father  Elias Khoury [12]
          -> mother  Layla Haddad [10]
          -> parents Tanios Haddad [4] and Wadad Aoun [5]
        Lúcia Khoury [21]
          -> mother  Rima Haddad [13]
          -> father  Georges Haddad [11]
          -> parents Tanios Haddad [4] and Wadad Aoun [5]

      As half second cousin, through Youssef Khoury [1]:
        Maya Khoury [19]
          -> father  Elias Khoury [12]
          -> father  Boutros Khoury [6]
          -> father  Youssef Khoury [1]
        Lúcia Khoury [21]
          -> father  João Khoury [15]
          -> father  Antoun Khoury [8]
          -> father  Youssef Khoury [1]

      """
  })
}

test "relate shows a direct descent even if a side line is nearer" with scenarios {
  with_levantine(() => {
    expect run_command("relate f.kin 'Abdelkarim Khoury' 'Maya Khoury'").stdout == """
      Abdel Karim Khoury [3] is related to Maya Khoury [8] as uncle.

      Nearest shared ancestors:
        Youssef Khoury [1]
        [2]

      As uncle, through Youssef Khoury [1] and [2]:
        Abdel Karim Khoury [3]
          -> parents Youssef Khoury [1] and [2]
        Maya Khoury [8]
          -> mother  Salma El-Khoury [4]
          -> parents Youssef Khoury [1] and [2]

      Also, though less near, as great-great-grandfather:
        Maya Khoury [8]
          -> father  Samir Khoury [7]
          -> father  Antoun Khoury [6]
          -> father  Elias Khoury [5]
          -> father  Abdel Karim Khoury [3]

      """
  })
}
