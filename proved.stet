// Laws that compare several calls of the package, made as a user would make them.

import ./responsive { Px, columns }
import ./src/layout { Exact, content_width }

// However a row of a grid is split in two, the parts and the gap between them fill it exactly, as
// long as the row has room for its gaps. This doesn't rely on the formula for a span's width.
pub proof fn spans_fill_their_row(row: Px, count: Int, gap: Px, span: Int) {
  require 1 <= span < count, gap.units * (count - 1) <= row.units

  spec around = Exact { numerator: row.units, denominator: 1 }
  spec left = content_width(columns(count, gap, span), around)
  spec right = content_width(columns(count, gap, count - span), around)
  claim left.denominator == count and right.denominator == count
  claim left.numerator + gap.units * count + right.numerator == row.units * count
}
