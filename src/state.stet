// The state that all connections share, and what each command does to it. A change runs on a
// draft, so if it panics, the state stays as it was and the other connections carry on.
import shared_state { SharedState, Tx, Visitor }
import ./clients { ClientId, Clients }
import ./command

pub shared port Shared = SharedState<State>

pub type State { pub clients: Clients }

fn State.visit_tables(edit self, edit visitor: Visitor) { @clients.visit_tables(edit visitor) }

pub fn new() -> SharedState<State> {
  shared_state.new(State { clients: Clients() }, State.visit_tables)
}

pub fn State.connect(edit self, edit tx: Tx) -> ClientId {
  client = @clients.open()
  @clients.tell(edit tx, client, "DIRECTIONS FOR A CENTURY HENCE")
  client
}

pub fn State.disconnect(edit self, client: ClientId) { @clients.close(client) }

pub fn State.handle_line(edit self, edit tx: Tx, client: ClientId, line: Str) {
  request = command.parse(line) catch e { return @clients.tell(edit tx, client, e.advice()) }
  match request {
    :help => @clients.tell(edit tx, client, command.help)
    :quit => @clients.dismiss(edit tx, client, "Fair winds.")
  }
}
