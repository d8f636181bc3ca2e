test "a line that could be of two kinds is of the earlier" {
  expect kind_of("> floor 2") == :quoted(" floor 2")
  expect kind_of(">102 |  |") == :row("  |")
  expect kind_of("#102 |  |") == :comment
  expect kind_of("one floor: |  |") == :row("  |")
  expect kind_of("floor 2 |  |") == :row("  |")
  expect kind_of("floor 2") == :heading("2")
  expect kind_of("floor 2 east") == :overlong_heading
}
