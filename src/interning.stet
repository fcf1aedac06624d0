// Returns the number of `value` among `values`, and adds it if it's new.
pub fn intern<T: Key + Copy + Owned>(edit values: Set<T>, value: T) -> Int {
  if values.position(value) is some(number) { return number }
  values.add(value)
  values.size - 1
}
