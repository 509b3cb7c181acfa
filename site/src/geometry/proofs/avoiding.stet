// Why looking at one corner of a rectangle tells whether a line enters it.
part of shapes

// Along one axis, a line runs from 0 to `run`, and the rectangle lies between `low` and `high`.
spec data Gate { low: Int, high: Int, run: Int }

spec fn gate(from: Int, to: Int, low: Int, high: Int) -> Gate {
  if from < to {
    return Gate { low: low - from, high: high - from, run: to - from }
  }

  if from > to {
    return Gate { low: from - high, high: from - low, run: from - to }
  }

  Gate { low: -1, high: 2, run: 1 }
}

spec fn Gate.is_reached(self) -> Bool { @run > 0 and @low < @high and @low < @run and @high > 0 }

spec fn Gate.is_open_at(self, part: Int, whole: Int) -> Bool {
  @low * whole < part * @run < @high * whole
}

// Halfway between where the line has come through both gates and where it first leaves one. It's a
// share of the way along, out of twice the product of the runs.
spec fn halfway(x: Gate, y: Gate) -> Int {
  max(0, max(x.low * y.run, y.low * x.run))
    + min(x.run * y.run, min(x.high * y.run, y.high * x.run))
}

proof fn both_are_open(x: Gate, y: Gate) {
  require x.is_reached() and y.is_reached()
  require x.low * y.run < y.high * x.run and y.low * x.run < x.high * y.run

  spec whole = 2 * x.run * y.run
  claim 0 < halfway(x, y) < whole
  claim x.is_open_at(halfway(x, y), whole) and y.is_open_at(halfway(x, y), whole)
}

proof fn open_gate_is_inside(from: Int, to: Int, low: Int, high: Int, part: Int, whole: Int) {
  require 0 < part < whole and gate(from, to, low, high).is_open_at(part, whole)
  require from != to or low < from < high
  claim low * whole < from * whole + part * (to - from) < high * whole
}

proof fn straddling_enters(line: Segment, rect: Rect) {
  require rect.has_area() and rect.overlaps(line.bounds())
  require line.from == line.to or line.side(rightmost(rect, line)) > 0
  require line.from == line.to or line.reversed().side(rightmost(rect, line.reversed())) > 0
  claim enters(line, rect)

  x = gate(line.from.x, line.to.x, rect.left, rect.right)
  y = gate(line.from.y, line.to.y, rect.top, rect.bottom)
  both_are_open(x, y)
  (part, whole) = (halfway(x, y), 2 * x.run * y.run)
  open_gate_is_inside(line.from.x, line.to.x, rect.left, rect.right, part, whole)
  open_gate_is_inside(line.from.y, line.to.y, rect.top, rect.bottom, part, whole)
  prove fine.along(line, part, whole).is_in(rect)
}
