// Sines and cosines as whole numbers. The prover can't follow `sin`, so the build works them out,
// and each one is proved against a power series that shares nothing with it.

// A sine or a cosine of 1 is kept as this.
pub const unit = 1_000_000

pub type Step = Int where -unit <= it <= unit

// An angle in tenths of a degree.
pub type Angle = Int where 0 <= it < 3600

const first_quarter: List<Step> = List.filled_by(901, angle => {
  ((F64(angle) / 10.0).to_radians().sin() * F64(unit)).round().to_int_clamped(-unit, unit)
})

pub fn sine(angle: Angle) -> Step {
  claim is_nearest(result, true_sine(angle))

  in_half = angle % 1800
  size = first_quarter[min(in_half, 1800 - in_half)]
  if angle < 1800 { size } else { -size }
}

pub fn cosine(angle: Angle) -> Step {
  claim is_nearest(result, true_cosine(angle))

  sine((angle + 900) % 3600)
}

// In the true sines and cosines, 1 is this.
pub const fine_unit = unit * unit

pub spec fn is_nearest(step: Int, exact: Int) -> Bool { (step * unit - exact).abs() <= 501_000 }

// x − x³/3! + x⁵/5! − … + x²¹/21!, which is worked out from its last term to its first.
pub spec fn true_sine(angle: Angle) -> Int {
  opaque
  x = ((angle + 1800) % 3600 - 1800) * pi / 1800
  from_15th = nest(x, 16, nest(x, 18, nest(x, 20, fine_unit)))
  from_7th = nest(x, 8, nest(x, 10, nest(x, 12, nest(x, 14, from_15th))))
  x * nest(x, 2, nest(x, 4, nest(x, 6, from_7th))) / fine_unit
}

pub spec fn true_cosine(angle: Angle) -> Int { true_sine((angle + 900) % 3600) }

const pi = 3_141_592_653_590

// 1 − x² × rest / (n × (n + 1))
spec fn nest(x: Int, n: Int, rest: Int) -> Int {
  require n > 0

  fine_unit - x * x / fine_unit * rest / fine_unit / n / (n + 1)
}
