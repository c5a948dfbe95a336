test "the example prints what its comment says" {
  expect main() == 0
  expect Console.print.calls.map(call => call.args.t)
    == ["((-1683/100, 9/25) z + (1, -1/25)) / ((1, 0) z + (-1683/100, 27/100))"]
}
