// The feet from `from` up to `to`, which isn't one of them. So spans that touch share no foot.
pub data Span { from: Int, to: Int } where 0 <= from < to

pub fn Span.length(self) -> Int { @to - @from }

pub fn Span.has(self, foot: Int) -> Bool { @from <= foot < @to }

pub fn Span.overlaps(self, other: Span) -> Bool { @from < other.to and other.from < @to }

// The clear ground between two spans, which is 0 if they touch or overlap.
pub fn Span.gap_to(self, other: Span) -> Int {
  claim if @to <= other.from { result == other.from - @to }
  claim if other.to <= @from { result == @from - other.to }
  claim if @from < other.to and other.from < @to { result == 0 }

  max(0, max(@from, other.from) - min(@to, other.to))
}

expect Span { from: 0, to: 10 }.gap_to(Span { from: 25, to: 30 }) == 15
expect Span { from: 25, to: 30 }.gap_to(Span { from: 0, to: 10 }) == 15
expect Span { from: 0, to: 100 }.gap_to(Span { from: 25, to: 30 }) == 0
