// Reads a connection's commands and sends its replies, while keeping the listener's buffers small.
// Nothing enforces the memory that a cook is counted as, and experts lose the board if cooks hold
// more.
import tasks
import server/listener
import ./protocol { BadLine, Reply, max_line_size }

// ## Reading

// A line that's too long doesn't end the connection, which would cost a cook their places. It's
// dropped a piece at a time, so that news still goes out while the rest of it is on its way.
pub type CommandReader {
  mid_line_timeout: Duration,
  unfinished: List<u8> = [],
  is_too_long: Bool = false,
}

pub fn CommandReader.new(mid_line_timeout: Duration) -> CommandReader {
  CommandReader { mid_line_timeout }
}

// Returns none if there's no command yet, and there may be news to send first.
pub fn CommandReader.read(
  edit self,
  edit connection: listener.Connection,
  news: tasks.Notify,
  has_news: concurrent nonblocking fn() -> Bool,
) -> List<u8>? {
  // The listener reads 4 KB at a time while its buffer keeps being emptied, and otherwise 64 KB.
  // That isn't documented, and was only measured. If it changes, test/full_memory.py fails
  // where it fills memory with cooks who read nothing.
  if not connection.buffered().has('\n') { @hold_buffered(edit connection) }

  // A wait for an answer can be long and silent. TCP keepalive drops a client that has died.
  is_mid_line = @is_too_long or not @unfinished.is_empty()
  connection.idle_timeout = if is_mid_line { @mid_line_timeout } else { forever }
  rest = connection.read_line_or(max_line_size, news, has_news) catch :too_long {
    connection.skip(max_line_size)
    @is_too_long = true
    return none
  }

  @finish(try rest, connection.had_crlf)
}

fn CommandReader.hold_buffered(edit self, edit connection: listener.Connection) {
  @unfinished.extend(connection.buffered())
  connection.skip(connection.buffered_size())
  if @unfinished.size > max_line_size + "\r".size {
    @unfinished = []
    @is_too_long = true
  }
}

fn CommandReader.finish(edit self, take rest: List<u8>, had_crlf: Bool) -> List<u8> {
  var line = replace(edit @unfinished, []) + rest
  if not had_crlf and line.ends_with("\r") { _ = line.pop() }
  if replace(edit @is_too_long, false) or line.size > max_line_size { fail BadLine.too_long }
  line
}

// ## Writing

// The listener holds back up to 64 KB of replies while more commands are waiting. With this, a
// client who doesn't read has to wait much sooner.
pub type Writer { unflushed: Int = 0 }

pub fn Writer.new() -> Writer { Writer {} }

const max_unflushed = 4 << 10

pub fn Writer.send(edit self, edit connection: listener.Connection, text: Str) {
  connection.send(text)
  @unflushed += text.size
  if @unflushed >= max_unflushed {
    connection.flush()
    @unflushed = 0
  }
}

// A listing's lines are gathered into pieces, since each send may be a write to the socket.
pub fn Writer.send_reply(edit self, edit connection: listener.Connection, reply: Reply) {
  var piece = ""
  protocol.write_reply(reply, line => {
    if piece.size >= max_unflushed { @send(edit connection, replace(edit piece, "")) }
    piece.add(line)
  })

  @send(edit connection, piece)
}
