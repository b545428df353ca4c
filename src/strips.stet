// Draws stretches of time as rows of cells.
import extra/tui { Color, Run, Style }
import ./criteria { Criteria }
import ./histories { Histories }
import ./period { Period }
import ./timeline { Timeline, verdict_at }
import ./verdict { Verdict }

// Each verdict has a shape of its own, so the board can be read without color.
table look(verdict: Verdict) -> (Str, Color) {
  :up      => ("▄", :green)
  :down    => ("█", :red)
  :planned => ("▒", :cyan)
  :unknown => ("?", :yellow)
}

pub const muted = Style { dim: true }

pub fn style_of(verdict: Verdict) -> Style { Style { color: look(verdict).1 } }

// Time that's out of service or still to come has no verdict.
pub fn cell(verdict: Verdict?, width: Size = 1) -> Run {
  known = verdict else return Run { text: "·".repeat(width), style: muted }
  Run { text: look(known).0.repeat(width), style: style_of(known) }
}

spec fn severity(verdict: Verdict) -> Int {
  match verdict {
    :up => 0
    :planned => 1
    :unknown => 2
    :down => 3
  }
}

// One of the seconds has the verdict that's shown, and none has a worse one.
spec fn is_worst(
  shown: Verdict?,
  criteria: Criteria,
  histories: Histories,
  start: Int,
  end: Int,
) -> Bool {
  verdict = shown else return start >= end
  (any second in start..end { verdict_at(criteria, histories, second) == verdict })
    and every second in start..end {
      severity(verdict_at(criteria, histories, second)) <= severity(verdict)
    }
}

// A cell shows the worst of its seconds, so that no outage is too short to see.
pub fn worst(line: Timeline, period: Period) -> Verdict? {
  spec start = max(period.start, line.start)
  spec end = min(period.end, line.end)
  claim every criteria: Criteria, histories: Histories {
    if line.is_true_of(criteria, histories) { is_worst(result, criteria, histories, start, end) }
  }

  worst_first: [Verdict; 4] = [:down, :unknown, :planned, :up]
  worst_first.first_where(verdict => line.has(verdict, period))
}

// Cuts a period into equal pieces. If there are more pieces than seconds, they repeat.
pub fn pieces(period: Period, count: Size) -> List<Period> {
  require period.start < period.end
  claim result.size == count
  claim every piece in result { period.start <= piece.start < piece.end <= period.end }

  // No second falls between two pieces, or off either end.
  claim if count > 0 {
    result[0].start == period.start and result[count - 1].end == period.end
  }

  claim every i in 1..count { result[i - 1].start <= result[i].start <= result[i - 1].end }

  // Each is in its own place along the strip, to within a second.
  claim every i, piece in result {
    (piece.start + 1 - period.start) * count > period.seconds() * i
      and (piece.end - 1 - period.start) * count < period.seconds() * (i + 1)
  }

  List.filled_by(count, index => {
    start = period.start + period.seconds() * index / count
    Period { start, end: max(start + 1, period.start + period.seconds() * (index + 1) / count) }
  })
}

pub fn strip(line: Timeline, period: Period, width: Size) -> List<Run> {
  claim result.size == width
  claim every i, piece in pieces(period, width) { result[i] == cell(worst(line, piece)) }

  pieces(period, width).map(piece => cell(worst(line, piece)))
}

pub fn legend() -> List<Run> {
  var runs = List<Run>()
  for verdict in Verdict.all {
    runs.extend([cell(verdict), Run { text: " {verdict.name}  ", style: muted }])
  }

  runs
}
