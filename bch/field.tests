import ./plain

test "alpha's powers reach every nonzero element, in each field" {
  for degree in min_degree..=max_degree {
    field = Field.new(degree)
    expect field.logarithms[1..].all(logarithm => logarithm < field.order)
  }
}

test "every product and quotient in the small fields matches the plain version" {
  for degree in min_degree..=7 {
    field = Field.new(degree)
    for a in 0..=field.order {
      for b in 0..=field.order {
        product = field.multiply(u32(a), u32(b))
        expect product == plain.multiply(degree, u32(a), u32(b))
        if b != 0 { expect field.divide(product, u32(b)) == a }
      }
    }
  }
}

test "a quadratic is solved exactly when it has two different roots" {
  field = Field.new(each(4, 5))
  elements = List.filled_by(field.order + 1, i => u32(i))
  for a in elements {
    for b in elements {
      roots = elements.filter(x => plain.multiply(field.degree, x, x ^ a) == b)
      if field.solve_quadratic(a, b) is some((x, y)) {
        expect roots == [min(x, y), max(x, y)]
      } else {
        expect roots.size < 2
      }
    }
  }
}
