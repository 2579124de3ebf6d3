import ./samples { date, tested }

expect best_date([]) is none

test "the best date has the highest share, pooled over that date" {
  tests = [tested("2020-01-01", 100), tested("2010-01-01", 95), tested("2020-01-01", 80)]
  expect best_date(tests) == date("2010-01-01")

  // These pool to 96%, though their mean is 90%.
  large = Test { ..tests[0], sown: 400, germinated: 400 }
  expect best_date([large, tests[1], tests[2]]) == date("2020-01-01")
}

test "on a tie the earliest date is the best" {
  earlier = Test { ..tested("2010-01-01", 45), sown: 50 }
  later = tested("2020-01-01", 90)
  expect best_date(each([earlier, later], [later, earlier])) == date("2010-01-01")
}

// The shares differ by 6e-20, which a float can't tell, and their products don't fit in an Int.
test "shares are compared exactly, however many seeds were sown" {
  var tests = List<Test>()
  for (on, extra) in [("2010-01-01", 1), ("2020-01-01", 2)] {
    tests.grow_by(4000, Test { ..tested(on, 0), sown: 1_000_000, germinated: 1_000_000 })
    tests.push(Test { ..tested(on, extra - 1), sown: extra })
  }

  expect best_date(tests) == date("2020-01-01")
}
