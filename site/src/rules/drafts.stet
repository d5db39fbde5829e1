// What the chore's draft and the hardware's have in common.

// Another tab can change the day while a form is open. A field that's still as it was opened takes
// the newest value.
pub fn updated<T: Equal + Copy>(typed: T, opened: T, newest: T) -> T {
  if typed == opened { newest } else { typed }
}
