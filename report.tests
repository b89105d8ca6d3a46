import ./linfit { fit, numeric }
import /tests/helpers { row_of }

test figure {
  none        => "-"
  -0.0        => "0"
  0.00012346  => "0.0001235"
  -2.5        => "-2.500"
  1234567.8   => "1234568"
  -3.14159e-9 => "-3.142e-9"
  6e23        => "6.000e23"
}

test estimated {
  1013.2166, 0.01764 => "1013.217"
  1013.2166, 17.64   => "1013"
  1013.2166, 0.0     => "1013"
  1013.2166, none    => "1013"
  0.19666, 0.02494   => "0.1967"
  1013.2166, 1e-20   => "1013.21660000000"
  1.70000123e15, 2e9 => "1.7000012e15"
  -3.14159e-9, 2e-13 => "-3.14159e-9"
  -0.0, 0.5          => "0.00"
  0.0, 2e-9          => "0.0e-9"
}

test "a summary marks what's redundant or absent" {
  records = [(1.0, 1.0), (5.0, 2.0)].map(((y, x)) => row_of([("y", y), ("x", x)]))
  expect fit(records, "y", [numeric("x"), numeric("x")]).summary() == """
    column        estimate  std error  t  p
    (intercept)     -3.000          -  -  -
    x                4.000          -  -  -
    x            redundant

    term  df  sum of squares  F  p
    x      1           8.000  -  -
    x      0       redundant

    usable rows       2
    skipped rows      0
    residual df       0
    residual sd       -
    R squared     1.000

    """
}
