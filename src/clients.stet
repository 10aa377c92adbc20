// The open connections, and what each has yet to be sent. Only a connection's own task writes to
// its socket, so a slow reader delays nobody else.
import shared_state { Table, Tx, Visitor }
import tasks

const max_outbox_size = 64 << 10  // A client that falls further behind than this is disconnected.
const output_added = tasks.Notify.new()

pub type ClientId = distinct Int

// If `is_last` is set, the connection ends once `text` is sent.
pub data Outbox { text: Text = "", is_last: Bool = false }

pub type Clients { outboxes: Table<ClientId, Outbox> = Table(), opened: Int = 0 }

pub fn Clients.new() -> Clients { Clients {} }

pub fn Clients.visit_tables(edit self, edit visitor: Visitor) { @outboxes.visit(edit visitor) }

// What a client's task waits on, to learn that it has something to send.
pub fn doorbell(client: ClientId) -> tasks.Notify { output_added.derive(Int(client)) }

pub fn Clients.open(edit self) -> ClientId {
  @opened += 1
  client = ClientId(@opened)
  @outboxes.put(client, Outbox {})
  client
}

pub fn Clients.close(edit self, client: ClientId) { @outboxes.remove(client) }

// Queues a message of one or more lines, and ends its last line.
pub fn Clients.tell(edit self, edit tx: Tx, client: ClientId, message: Str) {
  edit outbox = @outboxes.at_to_edit(client)
  if outbox.is_last { return }
  outbox.is_last = outbox.text.size + message.size > max_outbox_size
  outbox.text.add(if outbox.is_last { "You fell too far behind." } else { message })
  outbox.text.add("\n")
  tx.wake_all(doorbell(client))
}

// Queues a last message, after which the connection ends.
pub fn Clients.tell_last(edit self, edit tx: Tx, client: ClientId, message: Str) {
  @tell(edit tx, client, message)
  @outboxes.at_to_edit(client).is_last = true
}

pub fn Clients.has_output(self, client: ClientId) -> Bool { @outboxes.at(client).text != "" }

pub fn Clients.take_output(edit self, client: ClientId) -> Outbox {
  replace(edit @outboxes.at_to_edit(client), Outbox {})
}

test "a client that stops reading is dropped, and the others aren't" {
  var clients = Clients(), tx = Tx.for_test()
  slow = clients.open()
  quick = clients.open()
  for _ in 0..100 {
    for client in [slow, quick] { clients.tell(edit tx, client, "x".repeat(1000)) }
    expect not clients.take_output(quick).is_last
  }

  outbox = clients.take_output(slow)
  expect outbox.is_last
  expect outbox.text.ends_with("x\nYou fell too far behind.\n")
  expect outbox.text.count("x\n") == 65  // as many as fit in 64 KB
}
