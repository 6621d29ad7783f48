// Both ends of the Unix socket.
import conns { Conns }
import error
import json
import net
import sockets
import streams
import system
import ./protocol { Reply, Request }

// No real request comes near this size.
const max_request_bytes = 64 << 10

const limits = conns.Limits {
  max_unsent_bytes: 1 << 20,  // A connection's one reply may be larger.
  max_connections: 256,       // Further clients wait their turn.
  idle_timeout: 30s,
  write_timeout: 30s,
}

pub type ClientId = distinct Int

// The daemon's end. It never waits for any one client, so a stuck loader holds nobody else up.
pub type Server {
  listener: net.Conn,
  clients: Conns<ClientId>,
  unfinished_requests: Map<ClientId, UnfinishedRequest> = Map(),
  accepted: Int = 0,
}

type UnfinishedRequest { user: Int?, received: List<u8> = [] }

// `user` is the id of the client's user, which comes from the system and so can't be forged.
pub data Call { client: ClientId, user: Int?, request: Request }

pub fn Server.listen(socket: Path) -> Server {
  Server { listener: net.listen_at(socket), clients: Conns<ClientId>.new(limits) }
}

// Waits until a client has done something. Canceling it loses nothing.
pub fn Server.wait(edit self) { @clients.wait_and_accept([@listener.id()]) }

// Returns the next whole request that `wait` has read. Answer it with `reply`.
pub fn Server.next_call(edit self) -> Call? {
  while @clients.next() is some(event) {
    match take event {
      :accepted(connection, _) => @accept(connection)
      :data(client, bytes) => if @receive(client, bytes) is some(call) { return call }
      :read_closed(client) => if @unfinished_requests.has(client) {
        @reply(client, :refused("a request has to end with a newline"))
      }
      :closed(client, _) => _ = @unfinished_requests.swap_remove(client)
      :writable(_) => {}
    }
  }

  none
}

pub fn Server.reply(edit self, client: ClientId, reply: Reply) {
  _ = @unfinished_requests.swap_remove(client)
  _ = @clients.send(client, "{json.encode(reply)}\n")  // The client may have hung up.
  @clients.close(client)
}

fn Server.accept(edit self, take connection: net.Conn) {
  @accepted += 1
  client = ClientId(@accepted)
  user: Int? = if Sockets.peer_credentials(connection) is :known(peer) { peer.user } else { none }
  if @clients.add(client, connection) { @unfinished_requests[client] = UnfinishedRequest { user } }
}

// Returns the client's request once its line is complete. A bad one is refused here.
fn Server.receive(edit self, client: ClientId, bytes: [u8]) -> Call? {
  edit unfinished = @unfinished_requests.get(client) else return none
  unfinished.received.extend(bytes)
  if unfinished.received.size > max_request_bytes {
    @reply(client, :refused("the request is too long"))
    return none
  }

  end = try unfinished.received.find('\n')
  request = json.decode_strict<Request>(unfinished.received[..end]) catch e {
    @reply(client, :refused("the request isn't valid: {e}"))
    return none
  }

  Call { client, user: unfinished.user, request }
}

// The client's end. If this fails, the daemon may or may not have carried the request out.
pub fn ask(socket: Path, request: Request) -> Reply {
  daemon = net.connect_at(socket)
  daemon.add("{json.encode(request)}\n")
  var lines = streams.LineReader.new(system.no_limit)
  if not daemon.next_line(edit lines) { fail error.other("it hung up") }
  json.decode<Reply>(lines.line())
}
