// The daemon's end of the socket. It never waits for any one caller, so one that stalls can't hold
// up the others.
import conns
import error
import json
import net
import sockets
import ./protocol { Reply, Request }

const max_request_bytes = 4 << 20

const limits = conns.Limits {
  max_unsent_bytes: 1 << 16,  // A connection's only reply may be longer than this.
  max_connections: 128,
  idle_timeout: 10s,
  write_timeout: 30s,
}

// `unfinished` has what each caller has sent so far, until its line is complete.
pub type Callers {
  listener: net.Conn,
  connections: conns.Conns<Int>,
  unfinished: Map<Int, List<u8>> = Map(),
  last_id: Int = 0,
}

// The socket is open to this user and group.
pub fn Callers.listen(socket: net.Host) -> Callers {
  listener = net.listen(socket, 0)
  if Sockets.set_permissions(listener, 0o660, none, none) is :failed(cause) {
    fail error.other("can't set the socket's permissions: {cause}")
  }

  Callers { listener, connections: conns.Conns<Int>.new(limits) }
}

// Waits until there's something for `serve` to do. Canceling it loses nothing.
pub fn Callers.wait(edit self) { @connections.wait_and_accept([@listener.id()]) }

pub fn Callers.serve(edit self, answer: fn(Request) -> Reply) {
  while @connections.next() is some(event) {
    match take event {
      :accepted(connection, _) => {
        @last_id += 1
        if @connections.add(@last_id, connection) { @unfinished[@last_id] = [] }
      }
      :data(id, chunk) => @receive(id, chunk, answer)
      :read_closed(id) => if @unfinished.has(id) {
        @refuse(id, "a request has to end with a newline")
      }
      :closed(id, _) => @unfinished.swap_remove(id)
      :writable(_) => {}
    }
  }
}

fn Callers.receive(edit self, id: Int, chunk: [u8], answer: fn(Request) -> Reply) {
  edit line = @unfinished.get(id) else return  // This caller has had its reply.
  (piece, after_newline) = chunk.cut('\n')
  line.extend(piece)
  if line.size > max_request_bytes { return @refuse(id, "the request is too long") }
  if after_newline is none { return }

  request = json.decode_strict<Request>(line) catch e { return @refuse(id, "bad request: {e}") }
  @reply(id, answer(request))
}

fn Callers.refuse(edit self, id: Int, reason: Str) {
  @reply(id, :failed(protocol.Failed { reason }))
}

fn Callers.reply(edit self, id: Int, reply: Reply) {
  @unfinished.swap_remove(id)
  _ = @connections.send(id, json.encode(reply) + "\n")  // This only fails if the caller has gone.
  @connections.close(id)
}
