// All that's shown of one outage, or one stretch of unknown time. It can take seconds to work out,
// so it's kept, and only what new checks or the clock have changed is worked out again.
import ./criteria { Criteria }
import ./histories { Histories }
import ./news { News, agree_before }
import ./period { Period }
import ./setups { Setup, Setups }
import ./stages { Stages }
import ./timeline { Span, Timeline }
import ./verdict { Verdict }
import ./windows { touching }

// One part's own timeline, for its strip.
pub data PartLine { name: Text, criteria: Criteria, timeline: Timeline }

pub type Postmortem {
  pub readonly criteria: Criteria,  // the service's
  month: Period,                    // the one that it's in
  pub readonly stages: Stages,
  pub readonly parts: List<PartLine> = [],
}
  claim every part in @parts { part.timeline.start == @stages.span.period.start }

pub spec fn Postmortem.is_true_of(self, histories: Histories) -> Bool {
  opaque
  @stages.are_true_of(@criteria, histories) and every part in @parts {
    identical(part.criteria, criteria_of_part(@criteria, part.name, @month))
      and part.timeline.is_true_of(part.criteria, histories)
  }
}

// A part is judged as if nothing else were needed, with the windows that it has in this month.
fn criteria_of_part(whole: Criteria, part: Text, month: Period) -> Criteria {
  // The service's windows cover the part only while it's needed.
  setups = whole.setups
  covered = touching(whole.maintenance, month)
    .flat_map(window => setups.eras(window))
    .filter(era => setups.at(era.start).parts.has(part))
  Criteria {
    setups: Setups.new(Setup { need: :part(0), parts: [part] }),
    trust: whole.trust,
    maintenance: covered + touching(whole.windows_of(part), month),
  }
}

// It covers no time until `cover` is called.
pub fn Postmortem.new(
  take criteria: Criteria,
  month: Period,
  start: Int,
  verdict: Verdict,
) -> Postmortem {
  Postmortem { criteria, month, stages: Stages.new(start, verdict) }
}

// An outage is still the same one when its end moves.
pub fn Postmortem.is_about(self, criteria: Criteria, span: Span) -> Bool {
  @criteria == criteria
    and @stages.span.verdict == span.verdict
    and @stages.span.period.start == span.period.start
}

// Makes it end at `end`, whether that's earlier or later than before.
pub fn Postmortem.cover(edit self, histories: Histories, end: Int) {
  claim @criteria == old @criteria and @stages.span.verdict == old @stages.span.verdict
  claim @stages.span.period.start == old @stages.span.period.start
  claim @stages.span.period.end == max(@stages.span.period.start, end)
  claim every part in @parts { part.timeline.end == @stages.span.period.end }
  claim if (old self).is_true_of(histories) { @is_true_of(histories) }

  // It has each part that's needed at some time in it, and no other.
  claim every name: Text {
    (any part in @parts { part.name == name }) == any second in @stages.span.period.start..end {
      @criteria.setups.in_force(second).parts.has(name)
    }
  }

  @stages.rewind(end)
  @stages.advance(@criteria, histories, end)
  period = @stages.span.period
  names = @criteria.setups.parts_during(period)
  if names != @parts.map(part => part.name) {
    @parts = names.map(name => PartLine {
      name,
      criteria: criteria_of_part(@criteria, name, @month),
      timeline: Timeline.new(period.start),
    })
  }

  for edit part in @parts {
    part.timeline.rewind(end)
    part.timeline.advance(part.criteria, histories, end)
  }
}

// Forgets what these new checks could change, until the next `cover`. A part's strip goes by just
// its own checks, even while it isn't needed.
pub fn Postmortem.forget_touched(edit self, news: News) {
  claim every before: Histories, after: Histories {
    if (old self).is_true_of(before) and agree_before(before, after, news) { @is_true_of(after) }
  }

  @stages.forget_touched(@criteria, news)
  for edit part in @parts { part.timeline.forget_touched(part.criteria, news) }
}
