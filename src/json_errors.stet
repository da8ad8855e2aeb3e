// What the program has to know about the JSON library's errors. Some of it depends on the library's
// wording, and the scenes about refused files fail if that changes.
import json
import scan

// Returns the line that the error is on, unless that's unknown or its message already gives it, as
// the one about an unknown field does.
pub fn line_to_add(e: json.Error, source: Str) -> Int? {
  if "{e.reason}".starts_with("line ") { return none }
  scan.position(source, try e.offset).line
}

// The library refuses a key that's repeated inside a RawJson, but doesn't say where it is. It gives
// the offset of any other repeated key, which is how the two are told apart.
pub fn is_repeated_key_in_raw_json(e: json.Error) -> Bool {
  e.cause is :duplicate_name and e.offset is none
}

// All that the library says of a variant with a second case is that its first "isn't valid".
pub fn is_second_case(e: json.Error) -> Bool { "{e.reason}" == "isn't valid" }
