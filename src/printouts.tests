// Prints a plan, for tests that look at its text.
import ./planner
import ./report
import ./store_file

pub fn printed_plan(file: Str, shows_each_tank: Bool = false) -> Text {
  report.format_plan(planner.make_plan(store_file.read(file)), shows_each_tank)
}
