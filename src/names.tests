test "a difference that can be seen, other than case, makes another name" {
  expect key("Form A") != key(each("FormA", "Form-A", "Form B", "Förm A", "Form A."))
}

test "an invisible character doesn't keep an accent from its letter" {
  expect key("Cafe\u{200b}\u{301}") == key("CAFÉ")
}
