// The names that people give to partitions, products, jobs and trials.
import time

// A name goes in a URL as it is. It's in lower case, so that "PROD" and "prod" can't become two
// partitions by accident.
pub type Name = Text
  where is_name(it), "must be 1 to 64 lower-case letters, digits, hyphens or underscores"

fn is_name(text: Str) -> Bool {
  1 <= text.size <= 64 and text.bytes.all(byte => byte is 'a'..='z' | '0'..='9' | '-' | '_')
}

expect is_name("prod-1") and is_name("a".repeat(64))
expect not is_name(each("", "PROD", "a b", "..", "a/b", "produção"))
expect not is_name("a".repeat(65))

// An entry of a job's `after`. It's the name of a job of the same month, or MONTH/NAME for one of
// the month before.
pub type Predecessor = Text
  where is_name(it) or is_month_and_name(it),
    "must be a job's name, or a month and a name as in 2027-01/extract-31"

fn is_month_and_name(text: Str) -> Bool {
  (month, rest) = text.cut('/')
  time.YearMonth.parse(month) is not none and rest is some(name) and is_name(name)
}

expect is_month_and_name(each("2027-01/close", "2019-12/{"a".repeat(64)}"))
expect not is_month_and_name(each("", "/", "/close", "2027-01", "2027-13/close", "2027-1/close"))
expect not is_month_and_name("2027-01/{each("", "CLOSE", "a/b", "a".repeat(65))}")
