// The numbers and names in events. Each one's form is part of its type, so it's checked once, where
// it's read from a request or from the disk.

pub const max_number = 999_999_999  // An NF-e or NFC-e number has nine digits.

pub type Number = Int where 1 <= it <= max_number

// A CNPJ without its punctuation, which may contain letters, or a sole producer's CPF.
pub type Company = Text where it.size is 11 | 14 and it.bytes.all(c => c is '0'..='9' | 'A'..='Z')

// A document model and a series number, such as "65-001". Each model is numbered separately.
pub type Series = Text where is_series(it)

pub type RegisterName = Text where it.size <= 32 and is_word(it)
pub type InvoiceId = Text where it.size <= 64 and is_word(it)  // This is usually the access key.

pub type SeriesKey = (Company, Series)

// All of the series from one key to another, including both.
pub data Scope { first: SeriesKey, last: SeriesKey }

pub const everything = Scope {
  first: ("00000000000", "00-000"),
  last: ("ZZZZZZZZZZZZZZ", "99-999"),
}

pub fn company_scope(company: Company) -> Scope {
  Scope { first: (company, everything.first.1), last: (company, everything.last.1) }
}

pub fn series_scope(series: SeriesKey) -> Scope { Scope { first: series, last: series } }

// Accepts a series number with or without its leading zeros, so that "65-1" is "65-001".
pub fn parse_series(word: Str) -> Series? {
  (model, digits) = word.cut('-')
  number = try (try digits).parse_digits(10)
  Series.of("{model}-{number.zero_pad(3)}")
}

fn is_series(text: Str) -> Bool {
  text.size == 6 and every i, c in text.bytes {
    if i == 2 { c == '-' } else { c.is_digit() }
  }
}

fn is_word(text: Str) -> Bool {
  not text.is_empty() and text.bytes.all(c => c.is_letter() or c.is_digit() or c is '-' | '_' | '.')
}

expect parse_series("65-1") == "65-001" and parse_series("65-001") == "65-001"
expect parse_series("55-0") == "55-000"
expect parse_series(each("", "65", "65-", "5-1", "65-1000", "65--1", "ab-1", "65-+1")) is none
