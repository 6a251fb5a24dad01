// The names that callers choose.

// The name of a sender, a batch or a provider. Capitals are refused, so that "Gmail" can't get an
// allowance of its own beside "gmail".
pub type Name = Text
  where is_name(it),
    "must be 1 to 64 of a-z, 0-9, '.', '_' and '-', and begin with a letter or a digit"

fn is_name(text: Str) -> Bool {
  1 <= text.size <= 64
    and text[0] is 'a'..='z' | '0'..='9'
    and text.bytes.all(byte => byte is 'a'..='z' | '0'..='9' | '.' | '_' | '-')
}

expect is_name("gmail") and is_name("163.com") and is_name("a".repeat(64))
expect not is_name(each("", "Gmail", "gmail ", "..", "a/b", "é"))
expect not is_name("a".repeat(65))
