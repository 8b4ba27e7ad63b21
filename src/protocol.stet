// Parses a line into a request. README.md lists the commands.
import ./accounts { Limit, Weight }
import ./attempts { Outcome }
import ./jobs { AttemptId, JobId }
import ./labels { Name, Owner, Payload }
import ./rejection { Rejection }

pub const max_line_size = "PUT   ".size + 2 * labels.max_name_size + labels.max_payload_size

pub type Request = command(Command) | query(Query) | take_job(timeout: Duration)

pub type Command =
  | put(owner: Owner, payload: Payload)
  | end(id: AttemptId, outcome: Outcome)
  | touch(id: AttemptId)
  | cancel(id: JobId)
  | set_customer_weight(customer: Name, weight: Weight)
  | set_user_weight(owner: Owner, weight: Weight)
  | set_customer_limit(customer: Name, limit: Limit?)
  | set_user_limit(owner: Owner, limit: Limit?)

pub type Query =
  | job(JobId)
  | attempt(AttemptId)
  | customers(after: Name?)
  | users(customer: Name, after: Name?)

pub fn parse(line: [u8]) -> Request {
  if line.strip_prefix("PUT ") is some(arguments) { return :command(parse_put(arguments)) }

  text = line.utf8_lossy()
  match text.split(' ').list()[..] {
    ["TAKE"] => :take_job(0s)
    ["TAKE", timeout] => :take_job(Duration.from_ms(parse_number(timeout)))
    ["ACK", job, attempt] => :command(:end(parse_attempt_id(job, attempt), :done))
    ["FAIL", job, attempt] => :command(:end(parse_attempt_id(job, attempt), :failed))
    ["DROP", job, attempt] => :command(:end(parse_attempt_id(job, attempt), :dropped))
    ["TOUCH", job, attempt] => :command(:touch(parse_attempt_id(job, attempt)))
    ["CANCEL", job] => :command(:cancel(parse_job_id(job)))
    ["WEIGHT", customer, weight] =>
      :command(:set_customer_weight(parse_name(customer), parse_weight(weight)))
    ["WEIGHT", customer, user, weight] =>
      :command(:set_user_weight(parse_owner(customer, user), parse_weight(weight)))
    ["LIMIT", customer, limit] =>
      :command(:set_customer_limit(parse_name(customer), parse_limit(limit)))
    ["LIMIT", customer, user, limit] =>
      :command(:set_user_limit(parse_owner(customer, user), parse_limit(limit)))
    ["JOB", job] => :query(:job(parse_job_id(job)))
    ["ATTEMPT", job, attempt] => :query(:attempt(parse_attempt_id(job, attempt)))
    ["REPORT"] => :query(:customers(none))
    ["REPORT", after] => :query(:customers(parse_name(after)))
    ["USERS", customer] => :query(:users(parse_name(customer), none))
    ["USERS", customer, after] => :query(:users(parse_name(customer), parse_name(after)))
    [word, ..] if is_command(word) => fail Rejection.args
    else => fail Rejection.unknown
  }
}

fn is_command(word: Str) -> Bool {
  word is "PUT" | "TAKE" | "ACK" | "FAIL" | "DROP" | "TOUCH" | "CANCEL" | "WEIGHT" | "LIMIT" | "JOB"
    | "ATTEMPT" | "REPORT" | "USERS"
}

// The payload is the rest of the line, spaces and all.
fn parse_put(arguments: [u8]) -> Command {
  text = arguments.utf8() else fail Rejection.bad
  (customer, some(rest)) = text.cut(' ') else fail Rejection.args
  (user, some(payload)) = rest.cut(' ') else fail Rejection.args
  :put(parse_owner(customer, user), Payload.of(payload) else fail Rejection.bad)
}

fn parse_name(word: Str) -> Name { Name.of(word) else fail Rejection.bad }

fn parse_owner(customer: Str, user: Str) -> Owner {
  Owner { customer: parse_name(customer), user: parse_name(user) }
}

fn parse_number(word: Str) -> Int { word.parse_digits(10) else fail Rejection.bad }

fn parse_weight(word: Str) -> Weight { Weight.of(parse_number(word)) else fail Rejection.bad }

// Returns none if the account's own limit is to be removed.
fn parse_limit(word: Str) -> Limit? {
  if word == "default" { return none }
  some(Limit.of(parse_number(word)) else fail Rejection.bad)
}

fn parse_job_id(word: Str) -> JobId { JobId(parse_number(word)) }

fn parse_attempt_id(job: Str, attempt: Str) -> AttemptId {
  (parse_job_id(job), parse_number(attempt))
}
