import format { Levels, Reader, Writer }
import json { Json }
import ./fraction { Fraction, spelled_by }

// A number from an input file. It keeps its spelling, so that the report shows 1250.50 as that.
pub type Number { pub readonly written: Text, pub readonly value: Fraction }
  // What the report shows is what the arithmetic uses.
  claim spelled_by(@written) == some(@value.exact())

pub Number is Shown {
  fn text(self) -> Text { @written }
}

pub fn Number.read(text: Str) -> Number? {
  claim (result is none) == (spelled_by(text) is none)
  claim if result is some(number) { number.written == text }

  Number { written: text, value: try Fraction.from_decimal(text) }
}

// This isn't left to FromText, whose reader says that true or a list "must be a string".
pub Number is Json {
  fn put_to(self, edit out: json.Out, _depth: Levels) { out.put_digits(@written) }

  fn get_from<I: Reader of json.In>(edit input: I, _depth: Levels) -> Number? {
    if input.is_null() {
      input.is_unlike("is null")
      return none
    }

    number = if input.digits() is some(text) { Number.read(text) } else { none }
    input.read_or_unfit(number, "must be a plain decimal number, such as 1250.50")
  }
}

// Leading zeros are dropped, except for the one in a number such as 0.50.
pub fn Number.with_commas(self) -> Text {
  sign = if @written.starts_with("-") { "-" } else { "" }
  digits = @written[@written.skip(sign.size, "0")..]
  zero = if digits.is_empty() or digits.starts_with(".") { "0" } else { "" }
  "{sign}{zero}{digits}".with_commas()
}

// Returns how many digits were written after the point.
pub fn Number.places(self) -> Size { (@written.cut('.').1 else "").size }

pub fn Number.is_from_zero_to(self, most: Fraction) -> Bool {
  not @value.is_negative() and @value.compare(most) <= 0
}
