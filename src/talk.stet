// Handles one connection: it passes each line to the shared state, and sends what's in its outbox.
import net
import shared_state
import tasks
import server/listener
import ./clients { ClientId }
import ./state { Shared }

const max_line_size = 256

pub const options: listener.Options = listener.Options {
  shutdown_timeout: 4s,
  files_per_connection: 0,
  memory_per_connection: 192 << 10,
  limits: tasks.Limits { cpu: :per_slice(10s), memory: 4 << 20 },
}

// However the connection ends, even in a panic, its Session is dropped, and that runs the cleanup.
unique type Session { client: ClientId } cleanup disconnect(client)

fn disconnect(client: ClientId) {
  shared_state.change(Shared, (state, tx) => state.disconnect(edit tx, client, Clock.monotonic()))
}

pub fn handle_connection(edit connection: listener.Connection, idle_timeout: Duration) {
  connection.idle_timeout = idle_timeout
  client = shared_state.change(Shared, (state, tx) => state.connect(edit tx))
  _session = Session { client }
  loop {
    outbox = shared_state.change(Shared, (state, _) => state.clients.take_output(client))
    connection.send(outbox.text)
    if outbox.is_last { return }

    connection.mark_idle()
    bytes = connection.read_line_or(
      max_line_size,
      clients.doorbell(client),
      () => shared_state.read(Shared, state => state.clients.has_output(client)),
    ) else continue

    line = bytes.utf8_lossy()
    if line.is_blank() { continue }
    shared_state.change(
      Shared,
      (state, tx) => state.handle_line(edit tx, client, line, Clock.monotonic()),
    )
  }
}

// The listener calls this whenever a connection ends, unless handle_connection returned normally.
pub fn send_goodbye(socket: net.Conn, reason: listener.EndReason) {
  match reason {
    :full => _ = Net.write(socket, "The server is full.\n")
    :draining => _ = Net.write(socket, "The server is shutting down.\n")
    :idle => _ = Net.write(socket, "You were silent for too long.\n")
    :too_long => _ = Net.write(socket, "That line is too long.\n")
    :stopped(_) | :closed | :aborted => {}
  }
}
