// Words a case's verdict, with the counting below it.
import printf
import ./cases { Case }
import ./counting { Count }
import ./tribunal { Tribunal }
import ./workings

pub fn write(tribunal: Tribunal, case: Case, count: Count) -> Text {
  var report = ""
  add_line(edit report, 0, "Case {case.name}: {if count.is_late() { "LATE" } else { "IN TIME" }}")
  for row in workings.rows(tribunal, count) { add_line(edit report, 1, row) }
  report
}

// Names come from the input, and a control character in one could overwrite a verdict on screen.
fn add_line(edit report: Text, depth: Int, line: Str) {
  report.add("{"  ".repeat(depth)}{printf.replace_control_chars(line)}\n")
}
