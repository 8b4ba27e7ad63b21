// Carries out each request on the State, and words its reply. Nothing here waits for a client or
// reads the clock.
import ./protocol { Command }
import ./state { State }

pub fn run(edit state: State, command: Command) -> Text {
  match command {
    :put(owner, payload) => "OK {state.put(owner, payload)}"
  }
}
