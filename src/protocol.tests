const at = "2027-01-07T12:00:00Z"
const company: Company = "11222333000181"

test "a malformed sign-in is refused" {
  line = each("REGISTER token", "REGISTER token a,b", "REGISTER token {"n".repeat(33)}", "SUPPORT")
  expect parse_sign_in(line) fails Rejection.bad
}

test "an event with any part wrong is refused" {
  line = each(
    "ISSUE noon 65-1 1 a",
    "ISSUE {at} 65 1 a",
    "ISSUE {at} 65-1 -1 a",
    "ISSUE {at} 65-1 99999999999999999999999 a",
    "ISSUE {at} 65-1 1 {"a".repeat(65)}",
    "CANCEL {at} 65-1 1 a b",
    "RESERVE {at} 65-1 1",
    "SYNC now",
    "BYE now",
  )
  expect parse_register_request(line) fails Rejection.bad
}

expect parse_register_request([0xff]) fails Rejection.unknown

type Word = series(Series) | command | junk(List<u8>)

test "a line's series is its third word, or else the first that's a series" (parts: List<Word>) {
  var line = List<u8>(), expected: Series? = none
  for i, part in parts {
    match part {
      :series(series) => {
        line.extend("{series}\t")
        if i == 2 or expected is none { expected = series }
      }
      :command => line.extend("ISSUE  ")
      :junk(bytes) => line.append(concat([bytes.filter(byte => not byte.is_space()), "? "]))
    }
  }

  expect series_named_in(line) == expected
}

test "a support request with any part wrong is refused" {
  line = each(
    "RETIRE {company} 65-1",
    "RANGES {company} 65-1 7",
    "GAPS {company} FROM",
    "SERIES 123",
    "FILE {company} 65-1 2",
    "FILE {company} 65-1 0 2",
    "FILE {company} 65-1 2 1000000000",
    "FILE {company} 65-1 2 4 FROM 3",
    "FILINGS {company} 65-1 1",
    "CONFIRM {company} 65-1 1",
    "CONFIRM {company} 65-1 1 0352700000000012",
    "CONFIRM {company} 65-1 1 +35270000000001",
    "CONFIRM {company} 65-1 1 03527000000000A",
    "DROP {company} 65-1",
    "DROP {company} 65-1 0",
    "DROP {company} 65-1 one",
    "DROP {company} 65-1 1 2",
  )
  expect parse_support_request(line) fails Rejection.bad
}

test "an event is read as it was written" (series: Series, range: Range, action: Action) {
  time = Moment.from_seconds(1_799_323_200)
  subject: events.Subject = :invoice(action, range.first, "a")
  expect parse_register_request("{action.name.upper_ascii()} {at} {series} {range.first} a")
    == :event(Event { at: time, series, subject })

  declaration = each(Declaration.all)
  line = "{declaration.name.upper_ascii()} {at} {series} {range.first} {range.last}"
  expect parse_register_request(line)
    == :event(Event { at: time, series, subject: :range(declaration, range) })
}
