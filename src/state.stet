// The state that all connections share, and what each command does to it. A change runs on a
// draft, so if it panics, the state stays as it was and the other connections carry on.
import codec
import shared_state { SharedState, Tx, Visitor }
import ./clients { ClientId, Clients }
import ./command { Command }
import ./roster { Name, Roster }
import ./screen

pub shared port Shared = SharedState<State>

pub type State { pub clients: Clients, roster: Roster }

fn State.visit_tables(edit self, edit visitor: Visitor) { @clients.visit_tables(edit visitor) }

pub fn new() -> SharedState<State> {
  shared_state.new(State { clients: Clients(), roster: Roster() }, State.visit_tables)
}

pub fn State.connect(edit self, edit tx: Tx) -> ClientId {
  client = @clients.open()
  @clients.tell(edit tx, client, screen.welcome)
  client
}

pub fn State.disconnect(edit self, edit tx: Tx, client: ClientId, now: MonotonicTime) {
  @announce(edit tx, client, "lost their connection")
  @roster.lose_connection(client, now)
  @clients.close(client)
}

pub fn State.handle_line(edit self, edit tx: Tx, client: ClientId, line: Str, now: MonotonicTime) {
  request = command.parse(line) catch e { return @clients.tell(edit tx, client, e.advice()) }
  @roster.free_seats([], now)
  @run(edit tx, client, request, now) catch refusal {
    if refusal is :wrong_key {
      @clients.dismiss(edit tx, client, screen.no_seat(refusal))
    } else {
      @clients.tell(edit tx, client, screen.no_seat(refusal))
    }
  }
}

fn State.run(edit self, edit tx: Tx, client: ClientId, request: Command, now: MonotonicTime) {
  match request {
    :help => @clients.tell(edit tx, client, command.help)
    :who => @clients.tell(edit tx, client, screen.standings(@roster))
    :join(name, team) => @join(edit tx, client, name, team)
    :rejoin(key) => @rejoin(edit tx, client, key)
    :quit => {
      @announce(edit tx, client, "has left")
      @roster.quit(client, now)
      @clients.dismiss(edit tx, client, "Fair winds.")
    }
  }
}

fn State.join(edit self, edit tx: Tx, client: ClientId, name: Name, team: Name) {
  key = codec.hex(Random.bytes(16))
  @roster.join(client, name, team, key)
  @announce(edit tx, client, "has joined")
  greeting = "Welcome to team {team}, {name}. If you're cut off, connect again and type:"
  @clients.tell(edit tx, client, "{greeting}\n  rejoin {key}")
}

fn State.rejoin(edit self, edit tx: Tx, client: ClientId, key: Str) {
  // The old connection may be dead without the server knowing it yet.
  if @roster.rejoin(client, key) is :here(earlier) {
    @clients.dismiss(edit tx, earlier, "You've rejoined from somewhere else.")
  }

  @announce(edit tx, client, "is back")
  @clients.tell(edit tx, client, "Welcome back.")
}

// Tells the other players what the one at `client` has done, if that client has a seat.
fn State.announce(edit self, edit tx: Tx, client: ClientId, deed: Str) {
  doer = @roster.player_at(client) else return
  for player in @roster.players {
    if player.presence is :here(other) and other != client {
      @clients.tell(edit tx, other, "* {doer.name} ({doer.seat.team}) {deed}.")
    }
  }
}
