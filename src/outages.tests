import ./screen { Screen, down, has_row, left }

test "an outage is explained stage by stage" {
  var shown = Screen.new((100, 24))
  text = shown.after("\r")
  expect text.contains("Outages (2)") and has_row(text, ["▶ █ Sat 02 10:00:00", "20m 00s"])
  right_panel = text.lines().filter_map(
    row => row.cut_text("││").1.map(rest => rest.trim_suffix(" ").trim_suffix("│").trim())
  )
  expect right_panel[..6] == [
    "Sat 02 10:00:00 for 5m 00s",
    "Enough to cause it: db",
    "Sat 02 10:05:00 for 5m 00s",
    "Enough to cause it: db or (web1 and web2)",
    "Sat 02 10:10:00 for 10m 00s",
    "Enough to cause it: web1 and web2",
  ]
  expect has_row(text, ["db   ███", "█▄"]) and has_row(text, ["web1 ▄▄▄", "▄█"])
}

test "a planned outage names the maintenance" {
  var shown = Screen.new()
  text = shown.after("\r{down}")
  expect text.contains("planned until Fri 01 02:30:00")
    and text.contains("Down for maintenance: db")
}

test "a new outage doesn't move the selection" {
  var shown = Screen.new()
  _ = shown.after("\r")
  shown.add_check("2027-01-03T11:00:00Z db down")
  expect shown.text().contains("Outages (3)") and shown.text().contains("▶ █ Sat 02 10:00:00")
}

test "unknown time is listed apart, with the parts that weren't checked" {
  var shown = Screen.new()
  expect shown.after("{down}{down}\r").contains("None in this month.")
  text = shown.after("u")
  expect text.contains("unknown until now") and text.contains("No usable check: smtp")
}

test "the month can be turned from here, and Esc goes back" {
  var shown = Screen.new()
  expect shown.after("\r{down}{left}").contains("None in this month.")
  expect shown.after("\x1b").contains("admin")
}

test "Tab moves to an explanation that's too long for the screen, to scroll it" {
  var shown = Screen.new((80, 16))
  expect not shown.after("\r").contains("web3 ▄")
  expect shown.after("\t" + down.repeat(12)).contains("web3 ▄")
}

test "on a narrow screen, the explanation goes below the list" {
  var shown = Screen.new((44, 24))
  expect shown.after("\r").contains("Enough to cause it: db")
}

test "unknown time doesn't name a part that's known to be down" {
  var shown = Screen.new()
  shown.add_check("2027-01-03T11:00:00Z web1 up\n2027-01-03T11:00:00Z web1 down")
  expect shown.after("u").contains("No usable check: web1 ")  // web2 has been down since Saturday.
}
