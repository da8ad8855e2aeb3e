// Exact fractions of any size. A price score such as 40 × 98 / 104 has no exact decimal, so scores
// are kept like this, and only their display is rounded.
import big
import system

// This isn't kept in lowest terms, so compare values with `compare`, and not with `==`.
pub type Fraction { numerator: big.Integer, denominator: big.Integer }
  where fits_in_memory(numerator) and fits_in_memory(denominator)
  claim @denominator.value() > 0

// No machine holds a number of 8 terabytes. Saying so lets the prover see that `compare` returns,
// which it needs to trust a sort.
fn fits_in_memory(n: big.Integer) -> Bool { n.magnitude.limbs.size < 1 << 40 }

// What a Fraction stands for in a claim: `top` divided by `bottom`, with school arithmetic.
pub spec data Ratio { top: Int, bottom: Int }

pub spec fn whole(n: Int) -> Ratio { Ratio { top: n, bottom: 1 } }

pub spec fn Ratio.plus(self, other: Ratio) -> Ratio {
  Ratio { top: @top * other.bottom + other.top * @bottom, bottom: @bottom * other.bottom }
}

pub spec fn Ratio.minus(self, other: Ratio) -> Ratio {
  Ratio { top: @top * other.bottom - other.top * @bottom, bottom: @bottom * other.bottom }
}

pub spec fn Ratio.times(self, other: Ratio) -> Ratio {
  Ratio { top: @top * other.top, bottom: @bottom * other.bottom }
}

pub spec fn Ratio.over(self, other: Ratio) -> Ratio {
  Ratio { top: @top * other.bottom, bottom: @bottom * other.top }
}

pub spec fn Ratio.is_below(self, other: Ratio) -> Bool { @top * other.bottom < other.top * @bottom }

// 1 / 2 equals 2 / 4, though they aren't `==`.
pub spec fn Ratio.equals(self, other: Ratio) -> Bool { @top * other.bottom == other.top * @bottom }

pub spec fn sum_of(ratios: [Ratio]) -> Ratio {
  last = ratios.last() else return whole(0)
  sum_of(ratios[..ratios.size - 1]).plus(last)
}

pub spec fn Fraction.exact(self) -> Ratio {
  Ratio { top: @numerator.value(), bottom: @denominator.value() }
}

spec fn are_digits(text: [u8]) -> Bool {
  text.size > 0 and every c in text { '0' <= c <= '9' }
}

spec fn without_minus(text: [u8]) -> [u8] {
  if text.size > 0 and text[0] == '-' { text[1..] } else { text }
}

// Returns what a plain decimal stands for, over a power of ten: "-12.50" is -1250 / 100.
// Returns none for any other text.
pub spec fn spelled_by(text: [u8]) -> Ratio? {
  (signed_digits, after_point) = text.cut('.')
  digits = without_minus(signed_digits)
  if not are_digits(digits) { return none }
  if after_point is some(given) and not are_digits(given) { return none }

  decimals = after_point else []
  size = value_of_digits(digits + decimals, 10)
  Ratio { top: if text[0] == '-' { -size } else { size }, bottom: big.power(10, decimals.size) }
}

pub fn Fraction.of(n: Int) -> Fraction {
  claim result.exact() == whole(n)

  Fraction { numerator: big.Integer.from_int(n), denominator: big.Integer.from_int(1) }
}

// Reads a plain decimal such as 12, -3 or 1250.50. An exponent isn't accepted, since a few
// characters of one could ask for a number that fills the memory.
pub fn Fraction.from_decimal(text: Str) -> Fraction? {
  claim (result is none) == (spelled_by(text) is none)
  claim if result is some(fraction) { spelled_by(text) == some(fraction.exact()) }

  (signed_digits, after_point) = text.cut('.')
  whole_digits = signed_digits.trim_prefix("-")
  if not is_digits(whole_digits) { return none }
  if after_point is some(digits) and not is_digits(digits) { return none }

  decimals = after_point else ""
  magnitude = try big.Nat.parse_decimal("{whole_digits}{decimals}", system.no_limit)
  numerator = big.Integer.from_sign_and_magnitude(text.starts_with("-"), magnitude)
  Fraction { numerator, denominator: power_of_ten(decimals.size) }
}

fn is_digits(text: Str) -> Bool {
  not text.is_empty() and text.bytes.all(byte => byte.is_digit())
}

fn power_of_ten(exponent: Size) -> big.Integer { big.Integer.from_int(10).pow(exponent) }

pub fn Fraction.add(self, other: Fraction) -> Fraction {
  claim result.exact() == @exact().plus(other.exact())

  Fraction {
    numerator: @numerator.mul(other.denominator).add(other.numerator.mul(@denominator)),
    denominator: @denominator.mul(other.denominator),
  }
}

pub fn Fraction.sub(self, other: Fraction) -> Fraction {
  claim result.exact() == @exact().minus(other.exact())

  @add(Fraction.of(-1).mul(other))
}

pub fn sum(terms: [Fraction]) -> Fraction {
  claim result.exact() == sum_of(terms.map(term => term.exact()))

  var total = Fraction.of(0)
  for at, term in terms {
    invariant total.exact() == sum_of(terms[..at].map(done => done.exact()))

    total = total.add(term)
  }

  total
}

// `sum` multiplies all the denominators, which is too slow for thousands of terms. This keeps the
// longest of them, if the terms are decimals.
pub fn sum_decimals(terms: [Fraction]) -> Fraction {
  claim result.exact().equals(sum_of(terms.map(term => term.exact())))

  var total = Fraction.of(0)
  for at, term in terms {
    // The total has the value of the plain sum so far, though not its denominator.
    invariant total.exact().equals(sum_of(terms[..at].map(done => done.exact())))

    spec before = total.exact()
    total = total.add_decimal(term)
    proof equal_sums(
      total.exact(),
      before,
      sum_of(terms[..at].map(done => done.exact())),
      term.exact(),
    )
  }

  total
}

proof fn equal_sums(total: Ratio, a: Ratio, same: Ratio, b: Ratio) {
  require a.bottom > 0, b.bottom > 0, a.equals(same), total.equals(a.plus(b))
  claim total.equals(same.plus(b))
}

fn Fraction.add_decimal(self, other: Fraction) -> Fraction {
  claim result.exact().equals(@exact().plus(other.exact()))

  @add_in_own_parts(other) else other.add_in_own_parts(self) else @add(other)
}

// Returns none unless this one's denominator is a multiple of the other's.
fn Fraction.add_in_own_parts(self, other: Fraction) -> Fraction? {
  claim if result is some(total) { total.exact().equals(@exact().plus(other.exact())) }

  scale =
    @denominator.div_rem_truncated(other.denominator) else panic("a denominator is above zero")
  if not scale.remainder.is_zero() { return none }
  Fraction {
    numerator: @numerator.add(other.numerator.mul(scale.quotient)),
    denominator: copy @denominator,
  }
}

pub fn Fraction.mul(self, other: Fraction) -> Fraction {
  claim result.exact() == @exact().times(other.exact())

  Fraction {
    numerator: @numerator.mul(other.numerator),
    denominator: @denominator.mul(other.denominator),
  }
}

pub fn Fraction.div(self, divisor: Fraction) -> Fraction {
  require divisor.is_positive()
  claim result.exact() == @exact().over(divisor.exact())

  Fraction {
    numerator: @numerator.mul(divisor.denominator),
    denominator: @denominator.mul(divisor.numerator),
  }
}

pub fn Fraction.is_positive(self) -> Bool {
  claim result == (@exact().top > 0)

  @numerator.compare(big.Integer.from_int(0)) > 0
}

pub fn Fraction.is_negative(self) -> Bool {
  claim result == (@exact().top < 0)

  @numerator.compare(big.Integer.from_int(0)) < 0
}

// Returns -1, 0 or 1 as this is less than, equal to or greater than `other`.
pub fn Fraction.compare(self, other: Fraction) -> Int {
  claim (result < 0) == @exact().is_below(other.exact())
  claim (result > 0) == other.exact().is_below(@exact())

  @numerator.mul(other.denominator).compare(other.numerator.mul(@denominator))
}

// Returns true if `rounded(places)` loses nothing.
pub fn Fraction.fits_in(self, places: Size) -> Bool {
  claim result == ((@exact().top * big.power(10, places)) % @exact().bottom == 0)

  @numerator.mul(power_of_ten(places)).div_rem_truncated(@denominator) is some(division)
    and division.remainder.is_zero()
}

// `shown` is within half of its last place of `exact`, and a half goes away from zero.
pub spec fn is_nearest(shown: Ratio, exact: Ratio) -> Bool {
  twice_the_error = 2 * (shown.top * exact.bottom - exact.top * shown.bottom)
  if exact.top < 0 {
    -exact.bottom <= twice_the_error < exact.bottom
  } else {
    -exact.bottom < twice_the_error <= exact.bottom
  }
}

// Writes this with `places` decimals. A half is rounded away from zero.
pub fn Fraction.rounded(self, places: Size) -> Text {
  claim spelled_by(result) is some(shown)
    and shown.bottom == big.power(10, places)
    and is_nearest(shown, @exact())

  units = @numerator.mul(power_of_ten(places)).div_rounded(@denominator, :half_up)
    else panic("a denominator is above zero")
  with_point(units, places)
}

// Writes this with the fewest places, from `least_places` up, at which it looks below `limit`.
pub fn Fraction.rounded_below(self, limit: Fraction, least_places: Size) -> Text {
  require not @is_negative(), @compare(limit) < 0

  var enough = least_places
  while not @looks_below(limit, enough) { enough = 2 * enough + 1 }

  // Rounding at each place in turn is too slow for a long number, and more places don't always
  // help. So this compares digits with the highest figure that's below the limit.
  scale = power_of_ten(enough)
  highest =
    padded_digits(quotient(limit.numerator.mul(scale).sub_int(1), limit.denominator), enough + 1)
  digits = padded_digits(quotient(@numerator.mul(scale), @denominator), highest.size)
  point = digits.size - enough
  var has_room_to_round_up = false
  for at, digit in digits.bytes {
    places = at - point  // This digit is the first that they'd drop.
    if places >= least_places and (digit < '5' or has_room_to_round_up) { return @rounded(places) }
    if digit != highest[at] { has_room_to_round_up = true }
  }

  @rounded(enough)
}

fn Fraction.looks_below(self, limit: Fraction, places: Size) -> Bool {
  shown = Fraction.from_decimal(@rounded(places)) else panic("a rounded figure is a decimal")
  shown.compare(limit) < 0
}

fn quotient(dividend: big.Integer, denominator: big.Integer) -> big.Nat {
  division = dividend.div_rem_truncated(denominator) else panic("a denominator is above zero")
  division.quotient.magnitude
}

fn with_point(units: big.Integer, places: Size) -> Text {
  claim spelled_by(result) == some(Ratio { top: units.value(), bottom: big.power(10, places) })

  digits = padded_digits(units.magnitude, places + 1)
  sign = if units.negative { "-" } else { "" }
  point = digits.size - places
  if places == 0 { "{sign}{digits}" } else { "{sign}{digits[..point]}.{digits[point..]}" }
}

fn padded_digits(n: big.Nat, width: Int) -> Text {
  claim are_digits(result) and result.size >= width and value_of_digits(result, 10) == n.value()

  digits = n.decimal()
  proof leading_zeros_add_nothing(width - digits.bytes.char_count(), digits)
  digits.pad_start(width, '0')
}

proof fn leading_zeros_add_nothing(count: Int, digits: [u8]) {
  claim value_of_digits(repeated_byte('0', count) + digits, 10) == value_of_digits(digits, 10)
  decreases digits.size

  if digits.size > 0 {
    leading_zeros_add_nothing(count, digits[..digits.size - 1])
  } else {
    zeros_are_zero(repeated_byte('0', count))
  }
}

proof fn zeros_are_zero(zeros: [u8]) {
  require every c in zeros { c == '0' }
  claim value_of_digits(zeros, 10) == 0
}

// `fits_in`, by which the report chooses "=" or "≈", is true exactly when rounding loses nothing.
pub proof fn fits_when_shown_in_full(fraction: Fraction, places: Size) {
  claim if fraction.rounded(places) returns text {
    if fraction.fits_in(places) returns fits {
      spelled_by(text) is some(shown)
        and fits == (not shown.is_below(fraction.exact()) and not fraction.exact().is_below(shown))
    }
  }
}

// A sum is any one of its terms plus the sum of the others.
pub proof fn sum_with_one_apart(ratios: [Ratio], at: Int) {
  require 0 <= at < ratios.size
  claim sum_of(ratios) == sum_of(ratios.without(at)).plus(ratios[at])
  decreases ratios.size

  last = ratios.size - 1
  if at < last { sum_with_one_apart(ratios[..last], at) }
}

pub proof fn sum_has_a_bottom(ratios: [Ratio]) {
  require every ratio in ratios { ratio.bottom > 0 }
  claim sum_of(ratios).bottom > 0
  decreases ratios.size

  if ratios.size > 0 { sum_has_a_bottom(ratios[..ratios.size - 1]) }
}
