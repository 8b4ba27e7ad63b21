// Parses a line into a request. README.md lists the commands.
import ./labels { Name, Owner, Payload }
import ./rejection { Rejection }

pub const max_line_size = "PUT   ".size + 2 * labels.max_name_size + labels.max_payload_size

pub type Command = put(owner: Owner, payload: Payload)

pub fn parse(line: [u8]) -> Command {
  (verb, arguments) = line.cut(' ')
  if verb == "PUT" { return parse_put(arguments else fail Rejection.args) }
  fail Rejection.unknown
}

// The payload is the rest of the line, spaces and all.
fn parse_put(arguments: [u8]) -> Command {
  text = arguments.utf8() else fail Rejection.bad
  (customer, some(rest)) = text.cut(' ') else fail Rejection.args
  (user, some(payload)) = rest.cut(' ') else fail Rejection.args
  owner = Owner { customer: parse_name(customer), user: parse_name(user) }
  :put(owner, Payload.of(payload) else fail Rejection.bad)
}

fn parse_name(word: Str) -> Name { Name.of(word) else fail Rejection.bad }
