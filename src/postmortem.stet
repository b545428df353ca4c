// All that's shown of one outage, or one stretch of unknown time. It can take seconds to work out,
// so it's kept, and only what new checks or the clock have changed is worked out again.
import ./phases { Histories }
import ./service { Service, Verdict }
import ./stages { Stages }
import ./timeline { Span, Timeline }

pub type Postmortem {
  pub readonly service: Service,
  pub readonly stages: Stages,
  pub readonly part_lines: List<Timeline>,  // for each part, in the service's order
}
  claim @part_lines.size == @service.parts.size and every line in @part_lines {
    line.start == @stages.span.period.start and line.end == @stages.span.period.end
  }

pub spec fn Postmortem.is_true_of(self, histories: Histories) -> Bool {
  @stages.are_true_of(@service, histories)
    and every i, line in @part_lines { line.is_true_of(alone(@service, i), histories) }
}

// A part's timeline is that of a service that needs nothing else.
fn alone(described: Service, index: Size) -> Service {
  Service {
    name: described.name,
    promise: described.promise,
    need: :part(0),
    parts: [described.parts[index]],
    trust: described.trust,
  }
}

// It covers no time until `cover` is called.
pub fn Postmortem.new(take described: Service, start: Int, verdict: Verdict) -> Postmortem {
  part_lines = described.parts.map(_ => Timeline.new(start))
  Postmortem { service: described, stages: Stages.new(start, verdict), part_lines }
}

// An outage is still the same one when its end moves.
pub fn Postmortem.is_about(self, described: Service, span: Span) -> Bool {
  @service == described
    and @stages.span.verdict == span.verdict
    and @stages.span.period.start == span.period.start
}

// Makes it end at `end`, whether that's earlier or later than before.
pub fn Postmortem.cover(edit self, histories: Histories, end: Int) {
  @rewind(end)
  if end <= @stages.span.period.end { return }
  @stages.advance(@service, histories, end)
  for index, edit line in @part_lines { line.advance(alone(@service, index), histories, end) }
}

// Forgets everything from `second` on.
pub fn Postmortem.rewind(edit self, second: Int) {
  @stages.rewind(second)
  for edit line in @part_lines { line.rewind(second) }
}
