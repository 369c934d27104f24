// How a job's `after` refers to another job. Only this module knows how that's written.
import time
import ./names { is_name }

// It's NAME for a job of the same month, and MONTH/NAME for one of the month before. So two jobs in
// a trial can have the same name, but never the same entry.
pub type Entry = distinct Text

pub fn in_same_month(name: Str) -> Entry { Entry(name) }

pub fn in_month(month: time.YearMonth, name: Str) -> Entry { Entry("{month}/{name}") }

// The same two forms, for claims.
pub spec fn plain(name: Text) -> Entry { Entry(name) }

pub spec fn Entry.is_dated(self, month: time.YearMonth, name: Text) -> Bool {
  Text(self) == "{month}/{name}"
}

// An entry as it's sent and stored.
pub type ValidEntry = Entry
  where is_valid(it), "must be a job's name, or a month and a name as in 2027-01/extract-31"

fn is_valid(entry: Entry) -> Bool {
  (month, name) = entry.parts()
  is_name(name) and (month is not some(text) or time.YearMonth.parse(text) is not none)
}

// Whether it has a month, and that isn't this one.
pub fn Entry.has_other_month(self, month: time.YearMonth) -> Bool {
  @parts().0 is some(written) and written != "{month}"
}

// Its month as that's written, if it has one, and its name.
fn Entry.parts(self) -> (Str?, Str) {
  (first, rest) = Str(self).cut('/')
  if rest is some(name) { (first, name) } else { (none, first) }
}

expect is_valid(Entry(each("close", "2027-01", "2027-01/close", "2019-12/{"a".repeat(64)}")))
expect not is_valid(Entry(each("", "/", "/close", "CLOSE", "2027-13/close", "2027-1/close")))
expect not is_valid(Entry("2027-01/{each("", "CLOSE", "a/b", "a".repeat(65))}"))

// It's a name, and has no month.
expect Entry("2027-01").parts() == (none, "2027-01")
