// Data sets that several test files share.

import linfit { Model, Record, Row, Value }
import ./helpers { row_of, rows }

// Longley's employment data, whose columns are nearly dependent. NIST certifies its results.
pub const longley = """
  employed prices gnp unemployed forces population year
  60323 83.0 234289 2356 1590 107608 1947
  61122 88.5 259426 2325 1456 108632 1948
  60171 88.2 258054 3682 1616 109773 1949
  61187 89.5 284599 3351 1650 110929 1950
  63221 96.2 328975 2099 3099 112075 1951
  63639 98.1 346999 1932 3594 113270 1952
  64989 99.0 365385 1870 3547 115094 1953
  63761 100.0 363112 3578 3350 116219 1954
  66019 101.2 397469 2904 3048 117388 1955
  67857 104.6 419180 2822 2857 118734 1956
  68169 108.4 442769 2936 2798 120445 1957
  66513 110.8 444546 4681 2637 121950 1958
  68655 112.6 482704 3813 2552 123366 1959
  69564 114.2 502601 3931 2514 125368 1960
  69331 115.7 518173 4806 2572 127852 1961
  70551 116.9 554894 4007 2827 130081 1962
  """

pub fn longley_model() -> Model {
  fields = ["prices", "gnp", "unemployed", "forces", "population", "year"]
  linfit.fit(rows(longley), "employed", fields.map(field => linfit.numeric(field)))
}

pub data Plant { weight: F64, group: Text }

pub Plant is Record {
  fn field(self, name: Str) -> Value? {
    match name {
      "weight" => :number(@weight)
      "group" => :category(@group)
      else => none
    }
  }
}

// Dobson's plant weights, which R ships as PlantGrowth.
pub fn plants() -> List<Plant> {
  control = [4.17, 5.58, 5.18, 6.11, 4.50, 4.61, 5.17, 4.53, 5.33, 5.14]
  first = [4.81, 4.17, 4.41, 3.59, 5.87, 3.83, 6.03, 4.89, 4.32, 4.69]
  second = [6.31, 5.12, 5.54, 5.50, 5.37, 5.29, 4.92, 6.15, 5.80, 5.26]
  control.map(weight => Plant { weight, group: "ctrl" })
    + first.map(weight => Plant { weight, group: "trt1" })
    + second.map(weight => Plant { weight, group: "trt2" })
}

pub fn plant_model() -> Model {
  linfit.fit(plants(), "weight", [linfit.categorical("group")])
}

// Breaks in yarn by wool and tension, from Tippett, which R ships as warpbreaks.
pub fn looms() -> List<Row> {
  breaks = [
    [26, 30, 54, 25, 70, 52, 51, 26, 67],
    [18, 21, 29, 17, 12, 18, 35, 30, 36],
    [36, 21, 24, 18, 10, 43, 28, 15, 26],
    [27, 14, 29, 19, 29, 31, 41, 20, 44],
    [42, 26, 19, 16, 39, 28, 21, 39, 29],
    [20, 21, 24, 17, 13, 15, 15, 16, 28],
  ]

  List.filled_by(54, at => {
    cell = at / 9
    categories = [("wool", ["A", "B"][cell / 3]), ("tension", ["L", "M", "H"][cell % 3])]
    row_of([("breaks", F64(breaks[cell][at % 9]))], categories)
  })
}

// Most seniors are men, so sex seems to matter until grade is allowed for.
pub const pay = """
  y sex grade
  30 F junior
  32 F junior
  34 F junior
  33 M junior
  49 F senior
  48 M senior
  50 M senior
  52 M senior
  90 M ?
  """

pub const prices = """
  y size region
  168 55 north
  199 78 north
  259 124 north
  263 58 south
  322 75 south
  401 97 south
  540 135 south
  """

// Seed c grew only in block y, and nothing else did.
pub const yields = """
  y block seed
  10 x a
  12 x a
  15 x b
  17 x b
  20 y c
  22 y c
  """

// No record has b and v.
pub const empty_cell = """
  y g h
  1 a u
  3 a u
  5 a v
  7 a v
  6 b u
  8 b u
  """
