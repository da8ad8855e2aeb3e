fn parsed(text: Str) -> Fraction { Fraction.from_decimal(text) else panic("that's a decimal") }

fn ratio(top: Int, bottom: Int) -> Fraction { Fraction.of(top).div(Fraction.of(bottom)) }

test "decimals are read exactly" {
  expect parsed("0.1").add(parsed("0.2")).compare(parsed("0.30")) == 0
  expect parsed("-0.25").compare(ratio(-1, 4)) == 0
  expect parsed("99999999999999999999.000000000000000000001")
      .compare(parsed("99999999999999999999"))
    == 1
}

test "a sign, and zeros at either end, are read as they're meant" {
  expect parsed(each("-0", "000", "-0.00")).compare(Fraction.of(0)) == 0
  expect parsed("-007.050").compare(ratio(-141, 20)) == 0
}

test "a decimal may have more digits than the library reads by default" {
  tiny = "0.{"0".repeat(6000)}1"
  expect parsed(tiny).is_positive() and parsed(tiny).rounded(6001) == tiny
}

test "only plain decimals are read" {
  text =
    each("", "-", ".5", "5.", "1.2.3", "1e3", "+1", "--1", "1,000", " 1", "1.-2", "-+1", "-.5", "٣")
  expect Fraction.from_decimal(text) is none
}

test "thirds add up to one" {
  third = ratio(1, 3)
  expect third.add(third).add(third).compare(Fraction.of(1)) == 0
  expect third.mul(Fraction.of(3)).compare(Fraction.of(1)) == 0
}

test "a sum of decimals keeps the longest denominator" {
  terms = ["1.50", "2", "0.125", "-0.5", "7.25"].map(text => parsed(text))
  expect sum_decimals(terms) == parsed("10.375")
  expect sum_decimals([]) == Fraction.of(0)
}

test "a sum of decimals has the value of a plain sum, whatever the terms" (pairs: List<(i8, u8)>) {
  terms = pairs.map(((top, bottom)) => ratio(top, Int(bottom) + 1))
  expect sum_decimals(terms).compare(sum(terms)) == 0
}

test "a half is rounded away from zero" {
  expect ratio(2, 3).rounded(2) == "0.67"
  expect ratio(1, 8).rounded(2) == "0.13"
  expect ratio(-1, 8).rounded(2) == "-0.13"
  expect ratio(-1, 1000).rounded(2) == "0.00"
  expect ratio(199, 2).rounded(0) == "100"
  expect Fraction.of(40).rounded(3) == "40.000"
}

test "a number fits in as many places as it needs" {
  expect ratio(1, 8).fits_in(3) and not ratio(1, 8).fits_in(2)
  expect ratio(6, 3).fits_in(0) and not ratio(1, 3).fits_in(30)
}

test "rounding and fitting agree with plain integers" {
  for top in -130..=130 {
    for bottom in 1..=16 {
      hundredths = (200 * top.abs() + bottom) / (2 * bottom)
      sign = if top < 0 and hundredths > 0 { "-" } else { "" }
      expect ratio(top, bottom).rounded(2)
        == "{sign}{hundredths / 100}.{(hundredths % 100).zero_pad(2)}"
      expect ratio(top, bottom).fits_in(2) == (hundredths * bottom == 100 * top.abs())
    }
  }
}

test "a figure takes as many places as it needs to look below a limit" {
  expect ratio(17, 3).rounded_below(parsed("6"), 2) == "5.67"
  expect ratio(17, 3).rounded_below(parsed("5.67"), 2) == "5.667"
  expect ratio(17, 3).rounded_below(parsed("5.667"), 2) == "5.6667"
  expect parsed("9.9995").rounded_below(parsed("10"), 2) == "9.9995"
  expect parsed("0").rounded_below(parsed("0.00001"), 2) == "0.00"

  // With three places, this would look equal to the limit.
  expect parsed("5.6749").rounded_below(parsed("5.675"), 2) == "5.67"
  for count in 2..50 {
    nines = "5.{"9".repeat(count)}"
    expect parsed("{nines}4").rounded_below(parsed("6"), 2) == nines
  }
}

// These are the digits at which rounding turns.
table Digit | text: Str {
  zero      | "0"
  four      | "4"
  five      | "5"
  eight     | "8"
  nine      | "9"
}

type Digits = List<Digit> where it.size <= 12

fn with_decimals(digits: [Digit]) -> Fraction {
  parsed("9.{digits.map(digit => digit.text).join("")}0")
}

test "a figure below a limit takes the places that trying each in turn finds" (
  common: Digits,
  a: Digits,
  b: Digits,
) {
  value = with_decimals(common + a).add(ratio(each(0, 1), 3_000_000_000_000))
  limit = each(with_decimals(common + b), Fraction.of(10))
  if value.compare(limit) >= 0 { return }

  var places: Size = 2
  while parsed(value.rounded(places)).compare(limit) >= 0 { places += 1 }
  expect value.rounded_below(limit, 2) == value.rounded(places)
}
