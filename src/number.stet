import ./fraction { Fraction, spelled_by }

// A number from an input file. It keeps its spelling, so that the report shows 1250.50 as that.
pub type Number { pub readonly written: Text, pub readonly value: Fraction }
  // What the report shows is what the arithmetic uses.
  claim spelled_by(@written) == some(@value.exact())

pub Number is Shown, FromText {
  is_number = true
  misfit = "must be a plain decimal number, such as 1250.50"

  fn text(self) -> Text { @written }

  fn read(text: Str) -> Number? {
    claim (result is none) == (spelled_by(text) is none)
    claim if result is some(number) { number.written == text }

    Number { written: text, value: try Fraction.from_decimal(text) }
  }
}

// Leading zeros are dropped, except for the one in a number such as 0.50.
pub fn Number.with_commas(self) -> Text {
  sign = if @written.starts_with("-") { "-" } else { "" }
  digits = @written[@written.skip(sign.size, "0")..]
  zero = if digits.is_empty() or digits.starts_with(".") { "0" } else { "" }
  "{sign}{zero}{digits}".with_commas()
}

// Returns how many digits were written after the point.
pub fn Number.places(self) -> Size { (@written.cut('.').1 else "").size }

pub fn Number.is_from_zero_to(self, most: Fraction) -> Bool {
  not @value.is_negative() and @value.compare(most) <= 0
}
