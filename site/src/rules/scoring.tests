test "each kilogram under counts three times, and each one over counts once" {
  expect Reading { estimate: 900, pull: 1000 }.priority() == 300
  expect Reading { estimate: 1100, pull: 1000 }.priority() == 100
  expect Reading { estimate: 1000, pull: 1000 }.priority() == 0
}

test "a single kilogram under outranks a single kilogram over" {
  expect Reading { estimate: 8999, pull: 9000 }.priority()
    > Reading { estimate: 9001, pull: 9000 }.priority()
}

test "an estimate is close from exact to 15% over, and slightly under down to 5%" {
  estimates = [949, 950, 999, 1000, 1150, 1151]
  expect estimates.map(estimate => Reading { estimate, pull: 1000 }.accuracy())
    == [:under, :slightly_under, :slightly_under, :close, :close, :over]
}
