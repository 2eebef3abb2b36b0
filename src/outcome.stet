// What an accepted merge comes to: the family to save, and what to say about it.
import ./family { Family }
import ./matching { Matching }
import ./merge { Merged }
import ./repeat
import ./report

// The report is for standard output, and the warning for standard error.
pub data Outcome { family: Family, report: Text, warning: Text? = none }

pub fn Outcome.of(matching: Matching, merged: Merged) -> Outcome {
  if repeat.added_before(matching, merged.records) is some(people) {
    return Outcome {
      family: Family.of(matching.ours),
      report: report.of_repeat(matching, merged),
      warning: report.of_added_before(matching, people),
    }
  }

  Outcome { family: Family.of(merged.records), report: report.of_merge(matching, merged) }
}
