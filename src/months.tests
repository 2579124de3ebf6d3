import ./samples { date, day }

fn rounded(crossing: F64) -> Date { month_of(day_of(crossing)) }

expect rounded(day("2030-03-01")) == date("2030-03-01")
expect rounded(day("2030-03-01") - 0.001) == date("2030-02-01")
expect rounded(day("2030-03-31") + 0.999) == date("2030-03-01")
expect rounded(-0.5) == date("1969-12-01")
expect rounded(F64.infinity()) == date("9999-12-01")
expect rounded(-F64.infinity()) == date("0000-01-01")
