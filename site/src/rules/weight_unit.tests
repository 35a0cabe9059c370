test "a whole 100 kg has one decimal place in tonnes" {
  expect [100, 500, 1100, 2000, 10_000, 60_000].map(kg => WeightUnit.tonnes.figure(kg))
    == ["0.1", "0.5", "1.1", "2.0", "10.0", "60.0"]
}

test "any other weight has as many places as it needs" {
  expect [50, 150, 950, 1050, 3550, 1, 10, 1001, 4999].map(kg => WeightUnit.tonnes.figure(kg))
    == ["0.05", "0.15", "0.95", "1.05", "3.55", "0.001", "0.01", "1.001", "4.999"]
}

expect [500, 1100].map(kg => WeightUnit.kilograms.figure(kg)) == ["500", "1,100"]
