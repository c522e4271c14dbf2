import time { Date }
import ./policy { Policy }

const new_year = Date { year: 1970, month: 1, day: 1 }

fn report_on(portfolios: [Portfolio]) -> List<Text> {
  var bytes = List<u8>()
  Report(Periods(new_year, new_year, :day), :running_total)
    .write_portfolios(portfolios, piece => bytes.extend(piece))
  (bytes.utf8() else panic("a report is text")).lines()[1..].map(line => "{line}")
}

test "each item is written once and in order, however many jobs there are" {
  count = each(0, 1, 63, 64, 65, 127, 128, 1000)
  portfolios = List.filled_by(count, at => Portfolio { name: "{at}", policies: [] })
  expect report_on(portfolios) == List.filled_by(count, at => "{at},1970-01-01,1970-01-01,0,0,0,0")
}

test "names are quoted where CSV needs it, and no amount is too large" {
  policies = List.filled(2, Policy { premium: Int.max_value(), effective: 1, expiry: 2 })
  expect report_on([Portfolio { name: `"a", b`, policies }])
    == [`"""a"", b",1970-01-01,1970-01-01,18446744073709551614,0,0,18446744073709551614`]
}
