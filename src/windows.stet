// Lists of maintenance windows, which may overlap and be in any order.
import ./period { Period, covers }

// Those that have a second in the period.
pub fn touching(windows: [Period], period: Period) -> List<Period> {
  claim every second in period.start..period.end {
    covers(result, second) == covers(windows, second)
  }

  windows.filter(window => window.start < period.end and period.start < window.end)
}

pub fn is_open(windows: [Period], second: Int) -> Bool {
  claim result == covers(windows, second)

  windows.any(window => window.start <= second < window.end)
}

// Returns the next time that a window opens or closes, or else the end of `rest`.
pub fn next_edge(windows: [Period], rest: Period) -> Int {
  proved require rest.start < rest.end
  claim rest.start < result <= rest.end
  claim every second in rest.start..result {
    covers(windows, second) == covers(windows, rest.start)
  }

  var edge = rest.end
  for window in windows {
    if rest.start < window.start < edge { edge = window.start }
    if rest.start < window.end < edge { edge = window.end }
  }

  edge
}
