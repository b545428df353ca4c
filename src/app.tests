import ./screen { Screen, down, has_row, left, right }

// December's wall has old, shop and mail. January's has shop, new and mail, and February's lacks
// new.
fn comings_and_goings() -> Screen {
  Screen.describing("""
    service old promises 99% needs a
    service shop promises 99% needs b
    service new promises 99% needs c
    service mail promises 99% needs d
    retire old at 2027-01-01T00:00:00Z
    launch new at 2027-01-31T23:59:59Z
    retire new at 2027-02-01T00:00:00Z
    """)
}

test "the wall has just the services with a second in service in the month" {
  var shown = comings_and_goings()
  expect not has_row(shown.text(), ["old  ●"])
  expect has_row(shown.text(), ["new  ● not in service now  99% kept", " 0s left of 0s"])
  december = shown.after(left)
  expect has_row(december, ["old  ● not in service now"]) and not december.contains("new  ●")
}

test "the selection and the page stay with a service when the month is turned" {
  var shown = comings_and_goings()
  expect shown.after("u" + left).contains("No usable check: b")
  expect shown.after("\x1b").contains("▶ shop") and shown.after(right).contains("▶ shop")
}

test "the selection and the page stay with a service when the clock turns the month" {
  var shown = comings_and_goings()
  _ = shown.after(down + down + "d")
  shown.wait(24h * 30)
  expect shown.text().contains("February 2027") and shown.text().contains("needs d\n")
}

test "if the selected service isn't in the new month, the wall selects the first" {
  var shown = comings_and_goings()
  expect shown.after(down + each("", "d", "u", "\r")).contains("new  ●")
  if each(false, true) {
    expect shown.after(left).contains("▶ old")
  } else {
    shown.wait(24h * 30)
    expect shown.text().contains("▶ shop")
  }
}
