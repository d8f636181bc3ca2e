test "a type is in the last parentheses, whatever spaces or invisible marks are around it" {
  margin = each("101 (quad) ", "101(quad)", " 101\u{a0} ( quad\u{a0})", "101 (quad) \u{200f} ")
  expect split(margin) == Label { name: "101", room_type: "quad" }
  expect split("101 (east) (Haram  view)") == Label { name: "101 (east)", room_type: "Haram  view" }
}

test "parentheses that don't end the margin are part of the name" {
  name = each("101", "(old) 101", "101 (quad) a", "101 (quad", "a)")
  expect split(" {name} ") == Label { name, room_type: none }
  expect not split(name).has_bad_type()
}

test "a type can't be blank, or have a comma or a parenthesis" {
  room_type = each("", " ", "\u{200e}", "quad, big", "quad (big)", "(quad)", "a)b", "quad (big")
  expect split("101 ({room_type})").has_bad_type()
  expect not split(each("101 (east) (quad)", "a) (4-bed #2)")).has_bad_type()
}
