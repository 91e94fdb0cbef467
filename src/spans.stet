// Ranges of positions in a view.

// The symbols from `from` up to, but not including, `to`.
pub data Span { from: Size, to: Size } where from <= to

pub fn Span.size(self) -> Size { @to - @from }

pub spec fn any_has(spans: [Span], position: Int) -> Bool {
  any span in spans { span.from <= position < span.to }
}

// Whether some position in from..to is in one of the spans.
pub fn any_overlaps(spans: [Span], from: Int, to: Int) -> Bool {
  spans.any(span => max(span.from, from) < min(span.to, to))
}

// Returns the smallest span that holds all of these.
pub fn extent_of(spans: [Span]) -> Span {
  claim every span in spans { result.from <= span.from and span.to <= result.to }
  claim result.to == 0 or any span in spans { span.to == result.to }

  var extent = spans.first() else return Span { from: 0, to: 0 }
  for span in spans {
    extent = Span { from: min(extent.from, span.from), to: max(extent.to, span.to) }
  }

  extent
}

// Returns whether each position of `extent` is in one of the spans.
pub fn mask_of(spans: [Span], extent: Span) -> List<Bool> {
  require every span in spans { extent.from <= span.from and span.to <= extent.to }
  claim result.size == extent.size()
  claim every offset, is_in in result { is_in == any_has(spans, extent.from + offset) }

  var mask = List.filled(extent.size(), false)
  for span in spans {
    mask[span.from - extent.from..span.to - extent.from].fill(true)
  }

  mask
}
