// What comparing one field of two records can show.

pub type Grade = equal | close | different | missing

// How many records, in both lists, hold the values that a pair agrees on. That includes the pair's
// own two.
pub type Holders = Size where it >= 2

// A grade, along with how common the values are if they agree.
pub type Finding = equal(Holders) | close(Holders) | different | missing

pub fn Finding.grade(self) -> Grade {
  match self {
    :equal(_) => :equal
    :close(_) => :close
    :different => :different
    :missing => :missing
  }
}

// One number for each grade that says something about a pair. `missing` doesn't, so it has none.
pub data ByGrade<T> { equal: T, close: T, different: T }

pub fn ByGrade.map<T, R>(self, f: fn(T) -> R) -> ByGrade<R> {
  ByGrade { equal: f(@equal), close: f(@close), different: f(@different) }
}

pub fn ByGrade.zip<T, U, R>(self, other: ByGrade<U>, f: fn(T, U) -> R) -> ByGrade<R> {
  ByGrade {
    equal: f(@equal, other.equal),
    close: f(@close, other.close),
    different: f(@different, other.different),
  }
}

// Counts of pairs. They're fractional, since a pair counts as a match by its probability.
pub type Counts = ByGrade<F64>

pub const no_counts = Counts { equal: 0.0, close: 0.0, different: 0.0 }

// Pairs whose field is missing aren't counted, so they have no say in what a grade is worth.
pub fn add(edit counts: Counts, grade: Grade, pairs: F64) {
  claim if grade == :missing { identical(counts, old counts) }

  match grade {
    :equal => counts.equal += pairs
    :close => counts.close += pairs
    :different => counts.different += pairs
    :missing => {}
  }
}
