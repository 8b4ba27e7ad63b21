// What a producer says about a job. Each limit is part of a type, so it's checked once, where the
// value is read from a request or from the disk.

pub const max_name_size = 128
pub const max_payload_size = 64 << 10

// The name of a customer or a user.
pub type Name = Text where is_name(it)

// What a worker needs to run a job. The server never looks inside it.
pub type Payload = Text where is_payload(it)

// Whose job it is. Users of different customers are unrelated, even if they have the same name.
pub data Owner { customer: Name, user: Name }

fn is_name(text: Str) -> Bool {
  1 <= text.size <= max_name_size and text.bytes.all(c => c is '!'..='~')
}

// A payload ends a line of the protocol, so it can't hold anything that might pass for a line
// break.
fn is_payload(text: Str) -> Bool {
  1 <= text.size <= max_payload_size and text.bytes.all(c => c >= ' ' or c == '\t')
}
