// How the scripts here report, and how they fail.

// Prints a check's title and what was seen. If it doesn't hold, the script ends with a panic.
pub fn check(title: Str, holds: Bool, seen: Str) {
  Console.print("{title}: {seen}")
  if not holds { panic("the check that was printed last has failed") }
}
