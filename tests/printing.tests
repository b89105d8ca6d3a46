// A printed estimate and its interval have enough digits to be read beside the standard error.

import ./samples { fit_named, rows }

const pressures = """
  y g
  1013.21 a
  1013.25 a
  1013.19 a
  1013.42 b
  1013.38 b
  1013.44 b
  """

test "means that differ in their fifth digit print as different" {
  expect fit_named(rows(pressures), "g").compare("g").summary() == """
    g  count      mean  std error       low      high
    a      3  1013.217    0.01764  1013.168  1013.266
    b      3  1013.413    0.01764  1013.364  1013.462

    difference  estimate  std error     low    high      t         p    Holm p
    b - a         0.1967    0.02494  0.1274  0.2659  7.884  0.001399  0.001399

    """
}

test "an intercept is printed as finely as its standard error needs" {
  expect fit_named(rows(pressures), "g").summary().starts_with("""
    column        estimate  std error       t          p
    (intercept)   1013.413    0.01764   57455  5.506e-19
    g[a]           -0.1967    0.02494  -7.884   0.001399
    """)
}
