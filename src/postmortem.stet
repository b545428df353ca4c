// All that's shown of one outage, or one stretch of unknown time. It can take seconds to work out,
// so it's kept, and only what new checks or the clock have changed is worked out again.
import ./histories { Histories }
import ./news { News, agree_before }
import ./period { Period }
import ./service { Service }
import ./setups { Setup, Setups }
import ./stages { Stages }
import ./timeline { Span, Timeline }
import ./verdict { Verdict }
import ./windows { touching }

pub type Postmortem {
  pub readonly service: Service,
  month: Period,  // the one that it's in
  pub readonly stages: Stages,
  pub readonly parts: List<Service> = [],        // each as if it were a service by itself
  pub readonly part_lines: List<Timeline> = [],  // for each of those
}
  claim @part_lines.size == @parts.size
    and every line in @part_lines { line.start == @stages.span.period.start }

pub spec fn Postmortem.is_true_of(self, histories: Histories) -> Bool {
  opaque
  @stages.are_true_of(@service, histories)
    and (every part in @parts { identical(part, alone(@service, part.name, @month)) })
    and every i, line in @part_lines { line.is_true_of(@parts[i], histories) }
}

// A part's timeline is that of a service that needs nothing else, in this month.
fn alone(described: Service, part: Text, month: Period) -> Service {
  claim result.name == part

  // The service's windows cover the part only while it's needed.
  setups = described.setups
  covered = touching(described.maintenance, month)
    .flat_map(window => setups.eras(window))
    .filter(era => setups.at(era.start).parts.has(part))
  Service {
    name: part,
    promise: described.promise,
    setups: Setups.new(Setup { need: :part(0), parts: [part] }),
    trust: described.trust,
    maintenance: covered + touching(described.windows_of(part), month),
  }
}

// It covers no time until `cover` is called.
pub fn Postmortem.new(
  take described: Service,
  month: Period,
  start: Int,
  verdict: Verdict,
) -> Postmortem {
  Postmortem { service: described, month, stages: Stages.new(start, verdict) }
}

// An outage is still the same one when its end moves.
pub fn Postmortem.is_about(self, described: Service, span: Span) -> Bool {
  @service == described
    and @stages.span.verdict == span.verdict
    and @stages.span.period.start == span.period.start
}

// Makes it end at `end`, whether that's earlier or later than before.
pub fn Postmortem.cover(edit self, histories: Histories, end: Int) {
  claim @service == old @service and @stages.span.verdict == old @stages.span.verdict
  claim @stages.span.period.start == old @stages.span.period.start
  claim @stages.span.period.end == max(@stages.span.period.start, end)
  claim every line in @part_lines { line.end == @stages.span.period.end }
  claim if (old self).is_true_of(histories) { @is_true_of(histories) }

  // It has each part that's needed at some time in it, and no other.
  claim every name: Text {
    (any part in @parts { part.name == name }) == any second in @stages.span.period.start..end {
      @service.setups.in_force(second).parts.has(name)
    }
  }

  @stages.rewind(end)
  @stages.advance(@service, histories, end)
  period = @stages.span.period
  names = @service.setups.parts_during(period)
  if names != @parts.map(part => part.name) {
    @parts = names.map(name => alone(@service, name, @month))
    @part_lines = names.map(_ => Timeline.new(period.start))
  }

  for index, edit line in @part_lines {
    line.rewind(end)
    line.advance(@parts[index], histories, end)
  }
}

// Forgets what these new checks could change, until the next `cover`. A part's strip goes by just
// its own checks, even while it isn't needed.
pub fn Postmortem.forget_touched(edit self, news: News) {
  claim every before: Histories, after: Histories {
    if (old self).is_true_of(before) and agree_before(before, after, news) { @is_true_of(after) }
  }

  @stages.forget_touched(@service, news)
  for index, edit line in @part_lines { line.forget_touched(@parts[index], news) }
}
