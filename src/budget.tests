test "only upkeep is prepaid, and a budget may be overdrawn" {
  var budget = Budget(100, prepaid: 10)
  budget.spend(:scan(2, 3))
  budget.spend(:steps(8))
  budget.spend(:upkeep(6))
  expect budget.steps == 70
  budget.spend(:upkeep(6))
  expect budget.steps == 68
  budget.spend(:scan(9, 0))
  expect budget.steps == -4
}
