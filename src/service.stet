// When an exchange is in service. Each enrollment begins a term, and a retirement ends it.
import ./calendar { Day }
import ./times { Period, Second }
import ./usage { UsageFile }

pub data Term { since: Second, until: Second? = none }

pub spec fn Term.serves(self, second: Int) -> Bool {
  @since <= second and if @until is some(end) { second < end }
}

pub fn Term.has_ended(self, second: Second) -> Bool { @until is some(end) and end <= second }

// Whether the period is neither wholly before the term nor wholly after it.
pub fn Term.meets(self, period: Period) -> Bool {
  @since < period.to and not @has_ended(period.from)
}

// Returns the files that meet the term, of some that are in order.
pub fn Term.files_among(self, files: [UsageFile]) -> [UsageFile] {
  first = files.partition_point(file => file.period.to <= @since)
  end = files.partition_point(file => not @has_ended(file.period.from))
  files[first..end]
}

// Returns the time that the term's run has to cover, or none if none of the term is in that day.
// It includes the next day's first second, since the run has to go past midnight.
pub fn Term.owed(self, day: Day) -> Period? {
  from = max(day.from, @since)
  to = if @until is some(end) { min(end, day.to + 1) } else { day.to + 1 }
  if @since < day.to and from < to { Period { from, to } } else { none }
}

pub type Service { pub readonly terms: List<Term> }
  claim @terms.size > 0
  claim every term in @terms {
    if term.until is some(end) { term.since <= end }
  }

  // No second is in two terms.
  claim every later in 0..@terms.size {
    every earlier in 0..later { @terms[earlier].has_ended(@terms[later].since) }
  }

pub fn Service.new(since: Second) -> Service { Service { terms: [Term { since }] } }

pub fn Service.latest(self) -> Term { @terms[@terms.size - 1] }

pub spec fn Service.serves(self, second: Int) -> Bool {
  any term in @terms { term.serves(second) }
}

// A term that ends as it starts serves no time, even in a period that reaches across it.
pub fn Service.serves_some_of(self, period: Period) -> Bool {
  claim result == any second in period.from..period.to { @serves(second) }

  prove every term in @terms {
    if term.meets(period) and not term.has_ended(term.since) {
      @serves(max(term.since, period.from))
    }
  }

  @terms.any(term => term.meets(period) and not term.has_ended(term.since))
}

// Begins another term. Returns none unless the latest has ended by then.
pub fn Service.resumed_at(self, since: Second) -> Service? {
  if not @latest().has_ended(since) { return none }
  Service { terms: copy @terms + [Term { since }] }
}

// Gives the latest term these bounds. Returns none if they're out of order, or reach into the term
// before it.
pub fn Service.with_latest(self, since: Second, until: Second?) -> Service? {
  claim if result is some(changed) {
    changed.terms == @terms[..@terms.size - 1] + [Term { since, until }]
  }

  if until is some(end) and end < since { return none }
  var terms = copy @terms[..@terms.size - 1]
  if not terms.all(term => term.has_ended(since)) { return none }
  terms.push(Term { since, until })
  Service { terms }
}
