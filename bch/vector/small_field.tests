import ../plain

test "products, inverses and powers match the plain version" (a: u16, b: u16, exponent: u32) {
  field = SmallField.new(each(9, 13, 15))
  (x, y) = (a & u16(field.order), b & u16(field.order))
  expect field.multiply(x, y) == plain.multiply(field.degree, x, y)
  if x != 0 { expect field.multiply(x, field.inverse(x)) == 1 }
  expect field.power(exponent) == plain.power_of_alpha(field.degree, exponent)
}
