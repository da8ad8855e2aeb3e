import ./samples { number }

test "a number with commas has no leading zeros, and keeps its sign and its decimals" (
  whole: u32,
  zeros: u8,
) {
  for sign in ["", "-"] {
    for decimals in ["", ".0", ".50", ".0001000"] {
      padded = number("{sign}{"0".repeat(Int(zeros))}{whole}{decimals}")
      expect padded.with_commas() == "{sign}{Int(whole).with_commas()}{decimals}"
    }
  }
}

test "one zero is left before the point" {
  expect number("00.50").with_commas() == "0.50"
  expect number("0000").with_commas() == "0"
}
