// The names that people give to partitions, products, jobs and trials.

// A name goes in a URL as it is. It's in lower case, so that "PROD" and "prod" can't become two
// partitions by accident.
pub type Name = Text
  where is_name(it), "must be 1 to 64 lower-case letters, digits, hyphens or underscores"

pub fn is_name(text: Str) -> Bool {
  1 <= text.size <= 64 and text.bytes.all(byte => byte is 'a'..='z' | '0'..='9' | '-' | '_')
}

expect is_name("prod-1") and is_name("a".repeat(64))
expect not is_name(each("", "PROD", "a b", "..", "a/b", "produção"))
expect not is_name("a".repeat(65))
