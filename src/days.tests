import ./screen { Screen }

test "each day so far has a strip, at half an hour to a cell" {
  var shown = Screen.new()
  rows = shown.after("d").lines().map(row => row.trim())
  first = rows.find_where(row => row.starts_with("Sun 03")) else panic("today isn't shown")
  expect rows[first..first + 4].join("\n") == """
    Sun 03 {"▄".repeat(24)}{"·".repeat(24)}
    Sat 02 {"▄".repeat(20)}█{"▄".repeat(27)} 20m 00s down
    Fri 01 ▄▄▄▄▒{"▄".repeat(43)}

    """
}

test "a second without a check shows on the day's strip, and on the wall" {
  var shown = Screen.new()
  shown.add_check("""
    2027-01-03T06:00:00Z db up
    2027-01-03T06:00:00Z db down
    2027-01-03T06:00:01Z db up
    """)
  expect screen.has_row(shown.text(), ["  ▒ █ ? · ·"])
  expect shown.after("d").contains("Sun 03 {"▄".repeat(12)}?{"▄".repeat(11)}·")
}
