// The commands' end of the socket.
import error
import json
import net
import streams
import system
import tasks
import ./protocol { Reply, Request }

const reply_timeout = 1m

// Sends one request, and fails if the daemon can't be reached or says that the request failed.
pub fn call(socket: net.Host, request: Request) -> Reply {
  reply = tasks.limit_waits(reply_timeout, () => exchange(socket, request)) catch e {
    fail error.other("no answer from the daemon: {e}")
  }

  if reply is :failed(failed) { fail error.other(system.unquoted_line(failed.reason)) }
  reply
}

fn exchange(socket: net.Host, request: Request) -> Reply {
  connection = net.connect(socket, 0)
  connection.add(json.encode(request) + "\n")
  var lines = streams.LineReader.new(system.no_limit)
  if not connection.next_line(edit lines) { fail error.other("it hung up") }
  json.decode<Reply>(lines.line())
}
