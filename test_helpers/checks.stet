// Checks for the scripts in test/, which fail by panicking.

pub fn check(is_right: Bool, what: Str) {
  if not is_right { panic("wrong: {what}") }
}
