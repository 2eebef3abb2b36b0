import ./family { Family }
import ./samples { matched }

const parents = "a,,,\nb,,,\nm,,,\nn,,,\n"

// Merges two accounts of the person 1, and returns their row and what was disagreed over.
fn outcome(ours: Str, theirs: Str, prefer: Source?, ids: Str) -> Text {
  matching = matched("{parents}1,{ours}\n", "1,{theirs}\n", ids: ids)
  merged = Merged.of(matching, prefer) catch Unsettled(unsettled) {
    return "refused{summary(unsettled.disagreements)}"
  }

  table = Family.of(merged.records).to_csv()
  row = table.lines().first_where(line => line.starts_with("1,")) else panic("1 is ours")
  row[2..] + summary(merged.settled)
}

fn summary(disagreements: [Disagreement]) -> Text {
  disagreements
    .map(disagreement => {
      topic = if disagreement.topic is :parent(side) { side.name } else { "name" }
      "; {topic} {disagreement.kept.map(source => source.name) else "unsettled"}"
    })
    .join("")
}

test outcome {
  // Blanks are filled either way, whichever side is preferred.
  ",a,", "Maya,,m", :ours, ""                    => "Maya,a,m"
  "Maya,,m", ",a,", :theirs, ""                  => "Maya,a,m"
  "\u{200f},,", "Maya,,", none, ""               => "Maya,,"
  "Maya,,", "\u{200f} \u{200f},,", :theirs, ""   => "Maya,,"

  // Names that agree.
  "Abdel Karim,a,m", "ABDÉL-KARIM,a,m", none, "" => "Abdel Karim,a,m"
  "Abdel Karim,,", "ABDÉL-KARIM,,", :theirs, ""  => "ABDÉL-KARIM,,"

  // Only --prefer settles a parent.
  ",a,m", ",b,m", none, "1,1"                    => "refused; father unsettled"
  ",a,m", ",b,n", :ours, ""                      => ",a,m; father ours; mother ours"
  ",a,m", ",,n", :theirs, ""                     => ",a,n; mother theirs"

  // Only --ids settles a name.
  "Maya,a,", "Omar,b,", :theirs, ""              => "refused; name unsettled; father theirs"
  "Maya,,", "Omar,,", :ours, ""                  => "refused; name unsettled"
  "Maya,,", "Omar,,", none, "1,1"                => "Maya,,; name ours"
  "Maya,,", "Omar,,", :theirs, "1,1"             => "Omar,,; name theirs"
  "Maya,a,", "Omar,b,", none, "1,2"              => "Maya,a,"
}

fn refusal(theirs: Str, ids: Str) -> Text {
  _ = Merged.of(matched("1,Elias,,\n2,,1,\n3,,2,\n", theirs, ids: ids), none) catch e {
    return match e {
      records.Problem(problem) => "{problem}".split('.').first() else ""
      else => "another failure"
    }
  }

  "accepted"
}

// Neither side has these flaws alone.
test refusal {
  "1,,,3", ""          => "Elias [1] would be their own ancestor: Elias [1], child of [3], child of [2], child of Elias [1]"
  "4,,,1", ""          => "Elias [1] is recorded as both a father and a mother"
  "2,Unknown,,", ""    => "Unknown [2] is a placeholder, and can't be a parent"
  "4,,,\n5,,4,", "4,?" => "[?] is a placeholder, and can't be a parent"
  "3,Unknown,,", ""    => "accepted"
}
