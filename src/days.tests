import ./screen { Screen }

test "each day so far has a strip, at half an hour to a cell" {
  var shown = Screen.new()
  rows = shown.after("d").lines().map(row => row.trim())
  first = rows.find_where(row => row.starts_with("Sun 03")) else panic("today isn't shown")
  expect rows[first..first + 4].join("\n") == """
    Sun 03 {"▄".repeat(24)}{"·".repeat(24)}
    Sat 02 {"▄".repeat(20)}█{"▄".repeat(27)} 20m 00s down
    Fri 01 ▄▄▄▄▒{"▄".repeat(43)}

    """
}

test "a second without a check shows on the day's strip, and on the wall" {
  var shown = Screen.new()
  shown.add_check("""
    2027-01-03T06:00:00Z db up
    2027-01-03T06:00:00Z db down
    2027-01-03T06:00:01Z db up
    """)
  expect screen.has_row(shown.text(), ["  ▒ █ ? · ·"])
  expect shown.after("d").contains("Sun 03 {"▄".repeat(12)}?{"▄".repeat(11)}·")
}

test "the days are the selected service's, and unknown time isn't called down" {
  var shown = Screen.new()
  shown.add_check("2027-01-03T06:00:00Z smtp down\n2027-01-03T06:00:01Z smtp up")
  text = shown.after("{screen.down}{screen.down}d")
  expect text.contains("mail  ● up now") and text.contains("needs smtp")
  expect text.contains("Sun 03 {"?".repeat(12)}█{"▄".repeat(11)}{"·".repeat(24)} 1s down")
  expect text.lines().any(row => row.trim() == "Sat 02 {"?".repeat(48)}")
}

test "a month that's over shows its own days, and no others" {
  var shown = Screen.new((80, 50))
  rows = shown.after("d{screen.left}").lines().filter(row => row.contains("?".repeat(48)))
  expect rows.size == 31 and rows[0].contains("Thu 31") and rows[30].contains("Tue 01")
  expect not shown.text().contains("·".repeat(48))
}
