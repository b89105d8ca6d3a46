// Particular cases on Unix times, whose columns nearly cancel. Those of the fit are first, then
// those of adjusted tests, and then predictions.

import linfit { Model, Row, categorical, fit, interaction, numeric }
import random
import ./adjusted { check_adjusted_tests }
import ./helpers {
  agrees, estimate, fit_named, mapped, number_in, one_row, parse_terms, redundant, rounds_to,
  row_of, rows,
}
import ./studies { Study, distant_study }

// Two runs start a minute apart. The outcome rises in one and falls in the other.
const two_runs = """
  y run elapsed time heat
  10 a 0 1700000000 20.1
  21 a 600 1700000600 20.7
  29 a 1200 1700001200 20.3
  40 a 1800 1700001800 20.9
  40 b 0 1700000060 20.4
  31 b 600 1700000660 20.2
  19 b 1200 1700001260 20.8
  10 b 1800 1700001860 20.5
  """

fn jobs() -> List<Row> {
  durations = [2.0, 9.0, 4.0, 7.0, 1.0, 8.0, 3.0, 10.0]
  ys = [1.0, 9.0, 7.0, 22.0, 4.0, 39.0, 19.0, 70.0]
  List.filled_by(8, at => {
    (start, duration) = (1.8e9 + 10_000.0 * F64(at), durations[at])
    row_of([("y", ys[at]), ("start", start), ("duration", duration), ("end", start + duration)])
  })
}

// Times in microseconds.
fn calls(first_start: Int) -> List<Row> {
  durations = [10, 80, 30, 90, 20, 60]
  ys = [11.0, 79.0, 31.0, 90.0, 19.0, 61.0]
  List.filled_by(6, at => {
    start = first_start + 1_000_000 * at
    row_of([("y", ys[at]), ("start", F64(start)), ("end", F64(start + durations[at]))])
  })
}

// Whole numbers are exact, so no rounding in them excuses leaving a column out.
test "a run's own slope isn't lost behind two near clocks, even beside a fractional field" {
  terms = each("elapsed time run run:time", "heat elapsed time run run:time")
  expect fit_named(rows(two_runs), terms) fails :nearly_implied("run[a]:time")
}

test "with the run first, its slope is fitted" {
  model = fit_named(rows(two_runs), "run elapsed time run:time")
  expect rounds_to(estimate(model, "run[a]:time"), "0.03333") and model.residual_df == 4
  expect rounds_to(model.r_squared, "0.9964")
  expect rounds_to(model.predict(rows(two_runs)[3]).value, "39.7")
}

test "a product isn't lost behind two near clocks" {
  expect fit_named(jobs(), "start end start:duration") fails :nearly_implied("start:duration")
}

test "an end time in microseconds isn't taken for its start" {
  expect fit_named(calls(1_700_000_000_000_000), "start end") fails :nearly_implied("end")
}

test "columns that near clocks really imply are redundant" {
  runs = fit_named(rows(two_runs), "elapsed time run")
  expect redundant(runs) == ["run[a]", "run[b]"] and runs.residual_df == 5

  model = fit_named(jobs(), "start duration end start:duration")
  expect redundant(model) == ["end"] and model.residual_df == 4
  expect rounds_to(model.r_squared, "0.9988")
  expect rounds_to(estimate(model, "start:duration"), "0.00009986")
}

test "a field that floats worked out from a whole one is redundant, whichever is first" {
  formula = each(0..3)
  records = List.filled_by(each(6, 300), at => {
    time = F64(1_700_000_000 + at * at * 37 % 3600)
    hours = [time / 3600.0, (time - 1.7e9) / 3600.0, time / 3600.0 - 1.7e9 / 3600.0][formula]
    row_of([("y", F64(at % 5)), ("time", time), ("hours", hours)])
  })

  (terms, later) = each(("time hours", "hours"), ("hours time", "time"))
  expect redundant(fit_named(records, terms)) == [later]
}

test "whole numbers are exact up to 2^53, and may have been rounded beyond it" {
  // The last of these calls ends at just 2^53.
  first_start = 9_007_199_249_740_932
  expect fit_named(calls(first_start), "start end") fails :nearly_implied("end")

  model = fit_named(calls(first_start + 2), "start end")
  expect redundant(model) == ["end"] and model.residual_df == 4
  expect rounds_to(model.r_squared, "0.0441")
}

test "a difference of whole times is redundant as floats leave it, and refused once it's saved" {
  saved = rows("""
    y time hours
    1 1700000000 0
    3 1700000037 0.0102777777356096
    2 1700000148 0.0411111110588536
    5 1700000333 0.092499999969732
    4 1700000592 0.164444444410037
    7 1700000925 0.256944444437977
    """)

  expect fit_named(saved, "time hours") fails :nearly_implied("hours")

  var worked_out = copy saved
  for edit record in worked_out {
    record.values["hours"] = :number(number_in(record, "time") / 3600.0 - 1.7e9 / 3600.0)
  }

  model = fit_named(worked_out, "time hours")
  expect redundant(model) == ["hours"] and model.residual_df == 4
  expect rounds_to(estimate(model, "time"), "0.005312")
}

// One reading every ten minutes.
fn readings(start: F64, ys: [F64]) -> List<Row> {
  List.filled_by(ys.size, i => row_of([("y", ys[i]), ("t", start + 600.0 * F64(i))]))
}

fn parabola(records: [Row]) -> Model {
  t = numeric("t")
  fit(records, "y", [t, interaction(t, t)])
}

test "a parabola in Unix time has the noise that it has from time 0" {
  records = readings(each(0.0, 1.8e9), [30.0, 24.0, 22.0, 20.0, 21.0, 25.0, 29.0])
  model = parabola(records)
  squares = model.influences.sum(record => record.residual.powi(2))
  expect agrees(model.residual_sd, (squares / 4.0).sqrt())
  expect agrees(model.residual_sd, F64(8.0 / 21.0).sqrt()) and agrees(model.r_squared, 0.983, 1e-4)
  expect model.tests.all(term => term.f_test is not none)
  expect model.predict(records[3]).interval is some(range)
    and agrees(range.high - range.low, 3.9575, 1e-3)
}

test "an exact parabola in Unix time is exact, though no float holds a time's square" {
  model = parabola(readings(each(0.0, 1.8e9), [9.0, 4.0, 1.0, 0.0, 1.0, 4.0, 9.0]))
  expect model.residual_sd == 0.0 and model.r_squared == 1.0
  expect model.influences.all(record => record.residual.abs() < 1e-12)
}

test "a leverage that's only high isn't taken for 1" {
  first = parabola(readings(each(0.0, 1.8e9), [30.0, 24.0, 22.0, 20.0, 25.0])).influences[0]
  expect agrees(first.leverage, 31.0 / 35.0, 0.01) and first.cooks_distance is not none
}

test "the only record of its category has a leverage of just 1, even beside Unix times" {
  var rng = random.new(each(0..8))
  records = List.filled_by(each(6, 3000), at => {
    g = if at == 2 { "alone" } else { "common" }
    row_of([("y", rng.normal()), ("t", 1.8e9 + 600.0 * rng.float())], [("g", g)])
  })

  alone = fit(records, "y", [numeric("t"), categorical("g")]).influences[2]
  expect alone.leverage == 1.0 and alone.cooks_distance is none
}

test "noise in the last digits of a large outcome is still noise" {
  origin = each(0.0, 1.8e15)
  records = readings(0.0, [1.0, 2.0, 2.0, 5.0].map(y => origin + y))
  mean_only = fit(records, "y", [])
  expect agrees(mean_only.residual_sd, F64(3).sqrt()) and mean_only.r_squared == 0.0

  line = fit(records, "y", [numeric("t")])
  expect agrees(line.residual_sd, F64(0.9).sqrt()) and agrees(line.r_squared, 0.8)
  expect line.tests[0].f_test is some(f_test) and agrees(f_test.statistic, 8.0)
}

test "a temperature that only resembles a parabola in Unix time isn't redundant" {
  data = rows("""
    y t temperature
    40.0 1800000000 20.0
    43.0 1800000600 21.5
    45.3 1800001200 22.6
    46.0 1800001800 23.0
    45.4 1800002400 22.7
    43.1 1800003000 21.6
    40.0 1800003600 20.0
    """)

  t = numeric("t")
  terms = [t, interaction(t, t), numeric("temperature")]
  expect fit(data, "y", terms) fails :nearly_implied("temperature")
}

test "a parabola over 24 minutes of Unix time isn't taken for a line" {
  data = rows("""
    y t
    30 1800000000
    22 1800000360
    20 1800000720
    23 1800001080
    29 1800001440
    """)

  expect parabola(data) fails :nearly_implied("t:t")
}

// Readings in Unix time, whose outcome follows a curve.
fn curved_readings(step: F64) -> List<Row> {
  List.filled_by(60, at => {
    seconds = 1.8e9 + step * F64(at)
    y = F64((at - 30) * (at - 30) + at % 3)
    row_of([("y", y), ("t", seconds), ("hours", seconds / 3600.0)])
  })
}

test "a square of Unix times is tested over two hours, and refused over ten minutes" {
  tests = fit_named(curved_readings(120.0), "hours t t:t").adjusted_tests().tests
  expect tests.map(found => Int(found.df)) == [0, 0, 1]
  expect fit_named(curved_readings(10.0), "hours t t:t").adjusted_tests() fails :nearly_implied(
    "t:t"
  )
}

fn runs_later_by(seconds: F64) -> List<Row> {
  mapped(rows(two_runs), "time", time => time + seconds)
}

test "a column that's kept in one order and dropped in another is refused" {
  // Rounding in these times could make up the runs' slopes, but only beside the elapsed ones.
  model = fit_named(runs_later_by(0.1), "elapsed time run run:time")
  expect model.residual_df == 5
  expect model.adjusted_tests() fails :nearly_implied("run[a]:time")
}

test "with whole numbers, the fit itself refuses such a column" {
  var rng = random.new(24507)
  expect distant_study(edit rng).fitted() fails :nearly_implied("x:h[h1]:z")
}

test "a slope that other terms imply has no test, with the run first or after the clocks" {
  terms = each("run elapsed time run:elapsed run:time", "elapsed time run run:elapsed run:time")
  model = fit_named(runs_later_by(each(0.0, 0.1)), terms)
  expect model.residual_df == 4

  tests = model.adjusted_tests().tests
  expect tests.map(found => Int(found.df)) == [0, 0, 0, 0, 0]
  expect tests.all(found => found.f_test is none)
}

test "where it matters which of two copies is kept, the caller's order decides" {
  var rng = random.new(1)
  records = List.filled_by(12, at => {
    start = 1.7e9 + 3600.0 * rng.float()
    duration = 0.001 * rng.float()
    numbers = [("y", rng.normal()), ("start", start), ("end", start + duration), ("span", duration)]
    row_of(numbers, [("g", "{at % 2}")])
  })

  model = fit_named(records, each("start end span g", "span start end g"))
  found = model.adjusted_tests().tests[3]
  expect found.df == 1 and agrees(found.sum_of_squares, model.tests[3].sum_of_squares, 1e-5)
}

test "a column that floats can't fit needn't refuse a test, if a later one takes its place" {
  records = List.filled_by(18, at => {
    (run, elapsed) = (at / 6, at % 6)
    time = 1.7e9 + F64(86_400 * run + elapsed)
    row_of([("y", F64(at * at % 11)), ("elapsed", F64(elapsed)), ("time", time)], [("g", "g{run}")])
  })

  study = Study { records, terms: parse_terms("g:elapsed elapsed time g:time") }
  check_adjusted_tests(study, study.fitted().adjusted_tests().tests)
}

fn repeated(records: [Row], times: Size) -> List<Row> {
  List.filled_by(records.size * times, at => records[at % records.size])
}

test "a relation that runs through a parabola in Unix time still has to be kept" {
  data = rows("y t open\n1 1800001803 0\n2 1799999399 1\n4 1800000000 0\n3 1800001803 0")
  t = numeric("t")
  model = fit(data, "y", [t, interaction(t, t), numeric("open")])
  expect agrees(model.predict(one_row("t open\n1799999399 1")).value, 2.0)
  expect model.predict(one_row("t open\n1799999399 0")) fails :not_estimable("open")
}

test "a shop that was open at just one of three times isn't predicted open at another" {
  data = rows("y t open\n1 1800000000 0\n9 1800000900 1\n2 1800001800 0")
  t = numeric("t")
  model = fit(repeated(data, each(1, 300)), "y", [t, interaction(t, t), numeric("open")])
  expect agrees(model.predict(one_row("t open\n1800000000 0")).value, 1.0)
  expect model.predict(one_row("t open\n1800000000 1")) fails :not_estimable("open")
}

test "a duration of 2 ms isn't predicted for a start and end that are 1 ms apart" {
  data = rows("""
    y start end duration
    1 1800000000 1800000000.001 0.001
    5 1800000100 1800000100.004 0.004
    2 1800000200 1800000200.002 0.002
    3 1800000300 1800000300.003 0.003
    """)

  terms = [numeric("start"), numeric("end"), numeric("duration")]
  model = fit(repeated(data, each(1, 10_000)), "y", terms)
  expect model.predict(data[0]) succeeds
  expect model.predict(
    one_row("start end duration\n1800000000 1800000000.001 0.002")
  ) fails :not_estimable("duration")
}
