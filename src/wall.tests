import ./screen { Screen, down, has_row }

test "each service has its state, its allowance, its days and its totals" {
  var shown = Screen.new()
  text = shown.text()
  expect has_row(text, ["▶ shop  ● up now  99.9% kept", "24m 38s left of 44m 38s"])
  expect text.contains("▒ █ ▄ · ·") and text.contains("down 20m 00s · planned 30m 00s · unknown 0s")
  expect has_row(text, ["admin  ● up now  99.99% broken", "5m 33s over its 4m 27s"])
  expect has_row(text, ["mail  ● unknown now  99% in doubt", "7h 26m 24s left of 7h 26m 24s"])
  expect text.contains("down 0s · planned 0s · unknown 2d 12h 00m 00s")
}

test "the allowance counts down during an outage" {
  var shown = Screen.new()
  shown.add_check("2027-01-03T12:00:00Z web3 down")
  expect has_row(shown.text(), ["shop  ● down", "24m 38s left"])
  shown.wait(1s)
  expect has_row(shown.text(), ["shop  ● down", "24m 37s left"])
}

test "a short screen scrolls to the selected service" {
  var shown = Screen.new((80, 10))
  expect not shown.text().contains("mail")
  expect shown.after(down + down).contains("▶ mail")
}
