// How the scripts here report, and how they fail.

// Prints a check's title and what was seen. If it doesn't hold, the script ends with a panic.
pub fn check(title: Str, holds: Bool, seen: Str) {
  if not holds { panic("this check failed: {title}: {seen}") }
  Console.print("{title}: {seen}")
}
