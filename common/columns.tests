test "an array fits exactly when each of its values does" {
  encoding = each(Encoding.all)
  for bit in 0..127 {
    power = i128(1) << bit
    for value in [power - 1, power, -power, -power - 1, i128.min_value(), i128.max_value()] {
      var ints = [encoding.min, encoding.max, 0, encoding.min, encoding.max, 1]
      ints[bit % ints.size] = value
      expect array_fits(encoding, ints) == encoding.holds(value)
    }
  }
}
