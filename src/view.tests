import ./screen { Screen, left, right }

test "the arrows turn the month" {
  var shown = Screen.new()
  expect shown.after(left).contains("December 2026")
  expect shown.after(right + right).contains("January 2027")
}

test "skipped lines are reported" {
  var shown = Screen.new()
  expect not shown.text().contains("skipped")
  shown.add_check("2027-01-03T12:00:00Z db broken")
  expect shown.text().contains("1 line skipped. Line 12: expected up or down")
}
