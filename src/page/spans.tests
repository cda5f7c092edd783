// Arithmetic on printed figures, which allows for their rounding.

// The range of values that a printed figure may stand for, or that follows from several figures.
pub data Span { low: F64, high: F64 }

pub fn read_figure(cell: Str) -> Span {
  value = cell.to_float() else panic("{cell} isn't a number")
  (_, places) = cell.cut('.')
  half = 0.5 / 10.0.powi((places else "").size)
  Span { low: value - half, high: value + half }
}

pub fn exactly(value: F64) -> Span { Span { low: value, high: value } }

pub fn Span.plus(self, other: Span) -> Span {
  Span { low: @low + other.low, high: @high + other.high }
}

pub fn Span.minus(self, other: Span) -> Span { @plus(Span { low: -other.high, high: -other.low }) }

pub fn Span.times(self, other: Span) -> Span {
  corners = [@low * other.low, @low * other.high, @high * other.low, @high * other.high].sorted()
  Span { low: corners[0], high: corners[3] }
}

pub fn Span.meets(self, other: Span) -> Bool { @low <= other.high and other.low <= @high }
