// The names and times that come from outside, each checked once as it's read.

const name_characters = ascii_set_where(c => {
  c is 'a'..='z' | 'A'..='Z' | '0'..='9' | '-' | '_' | '.' | ':'
})

pub type Name = Text
  where 1 <= it.size <= 64 and it.bytes.all(c => name_characters.has(c)),
    "must be 1 to 64 letters, digits, or any of - _ . :"

pub type ClientId = Name
pub type CustomerId = Name
pub type Purpose = Name
pub type RequestId = Name

pub type Prefix = Text
  where it.starts_with("+") and it.bytes[1..].all(c => c.is_digit()), "must be a + and then digits"

// E.164, so that each number has one spelling.
pub type PhoneNumber = Prefix where 8 <= it.size <= 16, "must be a + and then 7 to 15 digits"

const start_of_year_3000 = Moment.from_seconds(32_503_680_000)

// The bound leaves room to look ahead from any such time, and still write the result as a date.
pub type Time = Moment
  where Moment.epoch() <= it < start_of_year_3000, "must be in the years 1970 to 2999"

// No date is too late for a withdrawal, since one that's far ahead is cut before it's used.
pub type WithdrawalTime = Moment where Moment.epoch() <= it, "must be in the year 1970 or later"
