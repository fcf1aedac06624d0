// Returns the number of `value` among `values`, and adds it if it's new.
pub fn intern<T: Key + Copy + Owned>(edit values: Set<T>, value: T) -> Int {
  claim 0 <= result < values.size and values.keys()[result] == value
  claim (old values).keys().is_prefix_of(values.keys())
  claim values.size == max(old values.size, result + 1) and result <= old values.size

  if values.position(value) is some(number) { return number }
  values.add(value)
  values.size - 1
}
