// Whole numbers are exact, so no rounding in them excuses leaving a column out.

import linfit { Row }
import ./helpers { estimate, fit_named, number_in, redundant, rounds_to, row_of, rows }
import ./samples { two_runs }

fn jobs() -> List<Row> {
  durations = [2.0, 9.0, 4.0, 7.0, 1.0, 8.0, 3.0, 10.0]
  ys = [1.0, 9.0, 7.0, 22.0, 4.0, 39.0, 19.0, 70.0]
  List.filled_by(8, at => {
    (start, duration) = (1.8e9 + 10_000.0 * F64(at), durations[at])
    row_of([("y", ys[at]), ("start", start), ("duration", duration), ("end", start + duration)])
  })
}

// Times in microseconds.
fn calls(first_start: Int) -> List<Row> {
  durations = [10, 80, 30, 90, 20, 60]
  ys = [11.0, 79.0, 31.0, 90.0, 19.0, 61.0]
  List.filled_by(6, at => {
    start = first_start + 1_000_000 * at
    row_of([("y", ys[at]), ("start", F64(start)), ("end", F64(start + durations[at]))])
  })
}

test "a run's own slope isn't lost behind two near clocks, even beside a fractional field" {
  terms = each("elapsed time run run:time", "heat elapsed time run run:time")
  expect fit_named(rows(two_runs), terms) fails :nearly_implied("run[a]:time")
}

test "with the run first, its slope is fitted" {
  model = fit_named(rows(two_runs), "run elapsed time run:time")
  expect rounds_to(estimate(model, "run[a]:time"), "0.03333") and model.residual_df == 4
  expect rounds_to(model.r_squared, "0.9964")
  expect rounds_to(model.predict(rows(two_runs)[3]).value, "39.7")
}

test "a product isn't lost behind two near clocks" {
  expect fit_named(jobs(), "start end start:duration") fails :nearly_implied("start:duration")
}

test "an end time in microseconds isn't taken for its start" {
  expect fit_named(calls(1_700_000_000_000_000), "start end") fails :nearly_implied("end")
}

test "columns that near clocks really imply are redundant" {
  runs = fit_named(rows(two_runs), "elapsed time run")
  expect redundant(runs) == ["run[a]", "run[b]"] and runs.residual_df == 5

  model = fit_named(jobs(), "start duration end start:duration")
  expect redundant(model) == ["end"] and model.residual_df == 4
  expect rounds_to(model.r_squared, "0.9988")
  expect rounds_to(estimate(model, "start:duration"), "0.00009986")
}

test "a field that floats worked out from a whole one is redundant, whichever is first" {
  formula = each(0..3)
  records = List.filled_by(each(6, 300), at => {
    time = F64(1_700_000_000 + at * at * 37 % 3600)
    hours = [time / 3600.0, (time - 1.7e9) / 3600.0, time / 3600.0 - 1.7e9 / 3600.0][formula]
    row_of([("y", F64(at % 5)), ("time", time), ("hours", hours)])
  })

  (terms, later) = each(("time hours", "hours"), ("hours time", "time"))
  expect redundant(fit_named(records, terms)) == [later]
}

test "whole numbers are exact up to 2^53, and may have been rounded beyond it" {
  // The last of these calls ends at just 2^53.
  first_start = 9_007_199_249_740_932
  expect fit_named(calls(first_start), "start end") fails :nearly_implied("end")

  model = fit_named(calls(first_start + 2), "start end")
  expect redundant(model) == ["end"] and model.residual_df == 4
  expect rounds_to(model.r_squared, "0.0441")
}

test "a difference of whole times is redundant as floats leave it, and refused once it's saved" {
  saved = rows("""
    y time hours
    1 1700000000 0
    3 1700000037 0.0102777777356096
    2 1700000148 0.0411111110588536
    5 1700000333 0.092499999969732
    4 1700000592 0.164444444410037
    7 1700000925 0.256944444437977
    """)

  expect fit_named(saved, "time hours") fails :nearly_implied("hours")

  var worked_out = copy saved
  for edit record in worked_out {
    record.values["hours"] = :number(number_in(record, "time") / 3600.0 - 1.7e9 / 3600.0)
  }

  model = fit_named(worked_out, "time hours")
  expect redundant(model) == ["hours"] and model.residual_df == 4
  expect rounds_to(estimate(model, "time"), "0.005312")
}
