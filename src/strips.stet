// Draws stretches of time as rows of cells.
import extra/tui { Color, Run, Style }
import ./service { Period, Verdict }
import ./timeline { Timeline }

// Each verdict has a shape of its own, so the board can be read without color.
table look(verdict: Verdict) -> (Str, Color) {
  :up      => ("▄", :green)
  :down    => ("█", :red)
  :planned => ("▒", :cyan)
  :unknown => ("?", :yellow)
}

pub const muted = Style { dim: true }

pub fn style_of(verdict: Verdict) -> Style { Style { color: look(verdict).1 } }

// Time that's still to come has no verdict.
pub fn cell(verdict: Verdict?, width: Size = 1) -> Run {
  known = verdict else return Run { text: "·".repeat(width), style: muted }
  Run { text: look(known).0.repeat(width), style: style_of(known) }
}

// A cell shows the worst of its seconds, so that no outage is too short to see.
pub fn worst(line: Timeline, period: Period) -> Verdict? {
  worst_first: [Verdict; 4] = [:down, :unknown, :planned, :up]
  worst_first.first_where(verdict => line.seconds(verdict, period) > 0)
}

// Cuts a period into equal pieces. If there are more pieces than seconds, they repeat.
pub fn pieces(period: Period, count: Size) -> List<Period> {
  List.filled_by(count, index => {
    start = period.start + period.seconds() * index / count
    Period { start, end: max(start + 1, period.start + period.seconds() * (index + 1) / count) }
  })
}

pub fn strip(line: Timeline, period: Period, width: Size) -> List<Run> {
  pieces(period, width).map(piece => cell(worst(line, piece)))
}

pub fn legend() -> List<Run> {
  var runs = List<Run>()
  for verdict in Verdict.all {
    runs.extend([cell(verdict), Run { text: " {verdict.name}  ", style: muted }])
  }

  runs
}
