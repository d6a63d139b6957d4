// Why a period can leave most of its gauges alone at each happening.

part of summary

proof fn last_counts(gauges: [Gauge<Count>], passage: Passage) {
  require have_seen_counts(gauges, passage)

  claim every at, it in gauges { it.last == passage.closing().counts[at] }
}

proof fn last_values(gauges: [Gauge<F64>], measures: Measures, passage: Passage) {
  require have_seen_measures(gauges, measures, passage)

  claim every at, it in gauges {
    it.last == measures.formulas[at].value(passage.closing().counts)
  }
}

proof fn counters_keep_up(
  before: [Gauge<Count>],
  after: [Gauge<Count>],
  passage: Passage,
  action: Action,
  next: Scene,
) {
  require have_seen_counts(before, passage),
    after.size == before.size,
    next.counts.size == before.size
  require every at, it in after { it.keeps_up(before[at], next.counts[at], next.time) }

  claim have_seen_counts(after, passage.after(action, next))

  // The new scene is one more reading for each counter's gauge.
  prove every at, it in after { it.has_seen(passage.after(action, next).counts_of(at)) } by {
    reading = Reading<Count> { value: next.counts[at], time: next.time }
    prove identical(passage.after(action, next).counts_of(at), passage.counts_of(at) + [reading])
    sees_one_more(before[at], it, passage.counts_of(at), reading)
  }
}

proof fn measures_keep_up(
  before: [Gauge<F64>],
  after: [Gauge<F64>],
  measures: Measures,
  passage: Passage,
  action: Action,
  next: Scene,
) {
  require have_seen_measures(before, measures, passage), after.size == before.size
  require every at, it in after {
    it.keeps_up(before[at], measures.formulas[at].value(next.counts), next.time)
  }

  claim have_seen_measures(after, measures, passage.after(action, next))

  // The new scene is one more reading for each measure's gauge.
  prove every at, formula in measures.formulas {
    after[at].has_seen(passage.after(action, next).values_of(formula))
  } by {
    reading = Reading<F64> { value: formula.value(next.counts), time: next.time }
    prove identical(
      passage.after(action, next).values_of(formula),
      passage.values_of(formula) + [reading],
    )
    sees_one_more(before[at], after[at], passage.values_of(formula), reading)
  }
}
