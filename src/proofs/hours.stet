// Why adding up lengths of time gives the same totals as counting seconds.
part of hours

spec data Span { start: Int, end: Int }

spec fn covering(spans: [Span], second: Int) -> Int {
  spans.count(span => span.start <= second < span.end)
}

proof fn length_counts_seconds(span: Span, from: Int, to: Int) {
  require from <= span.start <= span.end, from <= to
  decreases to - from

  claim range_list(from, to).sum(second => Int(span.start <= second < span.end))
    == min(to, span.end) - min(to, span.start)

  if from < to { length_counts_seconds(span, from, to - 1) }
}

proof fn lengths_count_seconds(spans: [Span], from: Int, to: Int) {
  require from <= to, every span in spans { from <= span.start <= span.end <= to }

  claim spans.sum(span => span.end - span.start)
    == range_list(from, to).sum(second => covering(spans, second))

  if spans.last() is some(last) {
    lengths_count_seconds(spans[..spans.size - 1], from, to)
    length_counts_seconds(last, from, to)
  }
}

proof fn work_adds_up(stints: [Stint]) {
  require in_order(stints)

  claim stints.sum(stint => stint.end - stint.start) == seconds_worked(stints)

  spans = stints.map(stint => Span { start: stint.start, end: stint.end })
  lengths_count_seconds(spans, stints.first()?.start else 0, stints.last()?.end else 0)
  prove every second in seconds_of(stints) {
    covering(spans, second) == Int(any stint in stints { stint.start <= second < stint.end })
  }
}

proof fn walks_add_up(stints: [Stint]) {
  require in_order(stints)

  claim stints.sum(stint => stint.seconds_walked()) == seconds_walked(stints)

  spans =
    stints.map(stint => Span { start: stint.start, end: stint.start + stint.seconds_walked() })
  lengths_count_seconds(spans, stints.first()?.start else 0, stints.last()?.end else 0)
  prove every second in seconds_of(stints) {
    covering(spans, second) == Int(any stint in stints { is_walking(stint, second) })
  }
}

proof fn overtime_adds_up(rules: [Rule], stints: [Stint], periods: [Overtime]) {
  require in_order(stints)
  require every period in periods {
    any stint in stints { stint.start <= period.start and period.end <= stint.end }
  }

  require every second: Int {
    periods.count(period => period.start <= second < period.end)
      == Int(is_overtime(rules, stints, stints.size, second))
  }

  claim periods.sum(period => period.end - period.start) == seconds_over(rules, stints)

  spans = periods.map(period => Span { start: period.start, end: period.end })
  lengths_count_seconds(spans, stints.first()?.start else 0, stints.last()?.end else 0)
  prove every second in seconds_of(stints) {
    covering(spans, second) == Int(is_overtime(rules, stints, stints.size, second))
  }
}

// Staying longer takes no overtime away.
pub proof fn overtime_only_grows(rules: [Rule], timeline: Timeline, now: Second, later: Second) {
  require now <= later

  claim seconds_over(rules, timeline.carried_on(now))
    <= seconds_over(rules, timeline.carried_on(later))

  (shorter, longer) = (timeline.carried_on(now), timeline.carried_on(later))
  prove every index in 0..shorter.size {
    shorter[..index] == longer[..index] and shorter[index].start == longer[index].start
  }

  prove every second in seconds_of(shorter) {
    if is_overtime(rules, shorter, shorter.size, second) {
      is_overtime(rules, longer, longer.size, second)
    }
  }

  prove seconds_over(rules, shorter)
    <= seconds_of(shorter).count(second => is_overtime(rules, longer, longer.size, second))

  extra = range_list(shorter.last()?.end else 0, longer.last()?.end else 0)
  prove seconds_of(longer) == seconds_of(shorter) + extra
}
