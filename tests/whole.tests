// Whole numbers are exact, so no rounding in them excuses leaving a column out.

import linfit { Row }
import ./helpers { estimate, fit_named, number_in, redundant, rounds_to, rows }
import ./samples { two_runs }

fn jobs() -> List<Row> {
  var text = "y start duration end"
  for at, (duration, y) in [(2, 1), (9, 9), (4, 7), (7, 22), (1, 4), (8, 39), (3, 19), (10, 70)] {
    start = 1_800_000_000 + 10_000 * at
    text.add("\n{y} {start} {duration} {start + duration}")
  }

  rows(text)
}

// Times in microseconds.
fn calls(first_start: Int) -> List<Row> {
  var text = "y start end"
  for at, (duration, y) in [(10, 11), (80, 79), (30, 31), (90, 90), (20, 19), (60, 61)] {
    start = first_start + 1_000_000 * at
    text.add("\n{y} {start} {start + duration}")
  }

  rows(text)
}

test "a run's own slope isn't lost behind two near clocks, even beside a fractional field" {
  terms = each("elapsed time run run:time", "heat elapsed time run run:time")
  expect fit_named(rows(two_runs), terms) fails :nearly_implied("run[a]:time")
}

test "with the run first, its slope is fitted" {
  model = fit_named(rows(two_runs), "run elapsed time run:time")
  expect rounds_to(estimate(model, "run[a]:time"), "0.03333") and model.residual_df == 4
  expect rounds_to(model.r_squared, "0.9964")
  expect rounds_to(model.predict(rows(two_runs)[3]).value, "39.7")
}

test "a product isn't lost behind two near clocks" {
  expect fit_named(jobs(), "start end start:duration") fails :nearly_implied("start:duration")
}

test "an end time in microseconds isn't taken for its start" {
  expect fit_named(calls(1_700_000_000_000_000), "start end") fails :nearly_implied("end")
}

test "columns that near clocks really imply are redundant" {
  runs = fit_named(rows(two_runs), "elapsed time run")
  expect redundant(runs) == ["run[a]", "run[b]"] and runs.residual_df == 5

  model = fit_named(jobs(), "start duration end start:duration")
  expect redundant(model) == ["end"] and model.residual_df == 4
  expect rounds_to(model.r_squared, "0.9988")
  expect rounds_to(estimate(model, "start:duration"), "0.00009986")
}

test "a field that floats worked out from a whole one is redundant, whichever is first" {
  formula = each(0..3)
  records = List.filled_by(each(6, 300), at => {
    time = F64(1_700_000_000 + at * at * 37 % 3600)
    hours = [time / 3600.0, (time - 1.7e9) / 3600.0, time / 3600.0 - 1.7e9 / 3600.0][formula]
    Row([("y", :number(F64(at % 5))), ("time", :number(time)), ("hours", :number(hours))])
  })

  (terms, later) = each(("time hours", "hours"), ("hours time", "time"))
  expect redundant(fit_named(records, terms)) == [later]
}

test "whole numbers are exact up to 2^53, and may have been rounded beyond it" {
  // The last of these calls ends at just 2^53.
  first_start = 9_007_199_249_740_932
  expect fit_named(calls(first_start), "start end") fails :nearly_implied("end")

  model = fit_named(calls(first_start + 2), "start end")
  expect redundant(model) == ["end"] and model.residual_df == 4
  expect rounds_to(model.r_squared, "0.0441")
}

test "a difference of whole times is redundant as floats leave it, and refused once it's saved" {
  saved = rows("""
    y time hours
    1 1700000000 0
    3 1700000037 0.0102777777356096
    2 1700000148 0.0411111110588536
    5 1700000333 0.092499999969732
    4 1700000592 0.164444444410037
    7 1700000925 0.256944444437977
    """)

  expect fit_named(saved, "time hours") fails :nearly_implied("hours")

  var worked_out = copy saved
  for edit record in worked_out {
    record.values["hours"] = :number(number_in(record, "time") / 3600.0 - 1.7e9 / 3600.0)
  }

  model = fit_named(worked_out, "time hours")
  expect redundant(model) == ["hours"] and model.residual_df == 4
  expect rounds_to(estimate(model, "time"), "0.005312")
}
