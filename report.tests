import ./linfit { Row, fit, numeric }

test figure {
  none        => "-"
  -0.0        => "0"
  0.00012346  => "0.0001235"
  -2.5        => "-2.500"
  1234567.8   => "1234568"
  -3.14159e-9 => "-3.142e-9"
  6e23        => "6.000e23"
}

test "a summary marks what's redundant or absent" {
  records = [(1.0, 1.0), (5.0, 2.0)].map(((y, x)) => Row([("y", :number(y)), ("x", :number(x))]))
  expect fit(records, "y", [numeric("x"), numeric("x")]).summary() == """
    column        estimate  std error  t  p
    (intercept)     -3.000          -  -  -
    x                4.000          -  -  -
    x            redundant

    term  df  sum of squares  F  p
    x      1           8.000  -  -
    x      0       redundant

    usable rows       2
    skipped rows      0
    residual df       0
    residual sd       -
    R squared     1.000

    """
}
