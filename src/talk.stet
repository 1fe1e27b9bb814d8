// Handles one connection, from its greeting to its end.
import net
import tasks
import server/auth_throttle
import server/config
import server/listener
import ./broker { Hub }
import ./buffering { CommandReader, Writer }
import ./desk { Place, Refusal }
import ./keeper
import ./mail { Outbox }
import ./meaning { Wording }
import ./protocol { BadLine, CookCommand, ExpertCommand, Reply, error_line, max_line_size }
import ./question { CookId }
import ./watch { Watch }

// A connection stays within `memory_per_connection` only if its commands are read by a
// CommandReader, and its replies are sent by a Writer.
pub const options: listener.Options = listener.Options {
  shutdown_timeout: 4s,
  files_per_connection: 0,
  memory_per_connection: 64 << 10,
}

const max_short_line_size = 64

// However a cook's connection ends, this is dropped, and they stop being counted.
unique type Visit { cook: CookId } cleanup Hub.disconnect(cook)

pub fn handle_connection(
  edit connection: listener.Connection,
  experts: config.Tokens,
  folder: Path?,
) {
  connection.mark_idle()

  // A bad greeting closes the connection, since the client may be speaking some other protocol.
  greeting = protocol.parse_greeting(connection.read_line(max_line_size)) catch BadLine(why) {
    return connection.send(error_line(why.name))
  }

  connection.read_timeout = options.idle_timeout
  match greeting {
    :cook => serve_cook(edit connection)
    :expert(token) => match auth_throttle.verify_token_text(connection.socket, token, experts) {
      :valid(name) => serve_expert(edit connection, name, folder)
      :invalid => connection.send(error_line("bad_token"))
      :try_later => connection.send(error_line("try_later"))
    }
  }
}

// ## Cooks

fn serve_cook(edit connection: listener.Connection) {
  if Hub.cook_count() >= max_cooks() or not has_room() { fail listener.EndReason.full }
  visit = Visit { cook: Hub.connect() }
  var commands = CommandReader(options.idle_timeout), writer = Writer(), reply = "OK cook\n"
  loop {
    // Nothing has waited since the command ran, so these notices are all older than its reply.
    outbox = Hub.collect_mail(visit.cook)
    if not deliver(edit connection, edit writer, outbox, reply) { return }
    connection.mark_idle()
    reply = {
      line =
        commands.read(edit connection, broker.doorbell(visit.cook), () => Hub.has_mail(visit.cook))
      match line.map(bytes => parse_in_own_heap(bytes)) {
        none => ""
        some(:ask(wording)) => ask(visit.cook, wording)
        some(:reject(ticket)) => report_place(() => Hub.reject(visit.cook, ticket))
        some(:quit) => break
      }
    } catch BadLine(why) {
      error_line(why.name)
    }
  }

  // Leave before sending, so that nothing more can be added to the last of the mail.
  outbox = Hub.collect_mail(visit.cook)
  _ = take visit
  _ = deliver(edit connection, edit writer, outbox, "OK bye\n")
}

// Reading a long question takes some 50 KB, which the connection's heap would hold on to. So that's
// done in a heap of its own, unless it can't be started, as in a shutdown.
fn parse_in_own_heap(line: [u8]) -> CookCommand {
  if line.size <= max_short_line_size { return protocol.parse_cook_command(line) }
  tasks.isolated(() => protocol.parse_cook_command(line)) catch tasks.StopReport(_) {
    protocol.parse_cook_command(line)
  }
}

// Sends a cook's notices and then the reply. Returns false if the connection has to end.
fn deliver(
  edit connection: listener.Connection,
  edit writer: Writer,
  outbox: Outbox,
  reply: Str,
) -> Bool {
  for notice in outbox.notices { writer.send(edit connection, protocol.notice_line(notice)) }

  writer.send(edit connection, if outbox.is_overflowed { "BYE too-slow\n" } else { reply })
  not outbox.is_overflowed
}

fn ask(cook: CookId, wording: Frozen<Wording>) -> Text {
  if not has_room() { return error_line("full") }
  report_place(() => Hub.ask(cook, wording))
}

// Cooks wait for as long as it takes, so if they could hold every connection, no expert could get
// in to answer them. The listener evicts anyone who holds one of the rest without saying who they
// are.
fn max_cooks() -> Int {
  connections = options.effective_max_connections()
  connections - connections.ceil_div(16)
}

// Connections use memory too, which `has_memory_for_growth` doesn't count. Without room for that,
// the process reaches its limit first, and cuts off cooks and experts who are already here.
fn has_room() -> Bool {
  config.has_memory_for_growth(Hub.cook_count() * options.memory_per_connection)
}

fn report_place(change: fn() -> Place? fails Refusal) -> Text {
  place = change() catch Refusal(why) { return error_line(why.name) }
  protocol.place_lines(place else panic("a cook is connected until their visit is dropped"))
}

// ## Experts

fn serve_expert(edit connection: listener.Connection, name: Str, folder: Path?) {
  connection.send("OK expert {name}\n")
  var commands = CommandReader(options.idle_timeout), writer = Writer(), watching: Watch? = none
  loop {
    if edit watching is some(view) and view.next_update() is some(rows) {
      writer.send_reply(edit connection, :board(rows))
    }

    connection.mark_idle()
    reply: Reply? = {
      line = commands.read(
        edit connection,
        watch.tick,
        () => watching is some(view) and view.is_due(),
      ) else continue
      command = protocol.parse_expert_command(line)
      carry_out(command, edit connection, edit watching, folder) catch Refusal(why) {
        :error(why.name)
      }
    } catch BadLine(why) {
      :error(why.name)
    }

    writer.send_reply(edit connection, reply else break)
  }

  connection.send("OK bye\n")
}

// Returns none if the expert has quit.
fn carry_out(
  command: ExpertCommand,
  edit connection: listener.Connection,
  edit watching: Watch?,
  folder: Path?,
) -> Reply? {
  match command {
    :top(limit) => :top(Hub.top(limit))
    :answered(limit) => :answered(Hub.answered(limit))
    :kept(limit) => :answered(Hub.kept(limit))
    :show(id) => :detail(Hub.detail(id))
    :watch(limit) => {
      watching = Watch(limit)
      :ok("watching")
    }
    :unwatch => {
      watching = none
      :ok("unwatched")
    }
    :answer(id, text) => :told(keeper.answer(id, text))
    :merge(from, into) => :told(keeper.merge(from, into))
    :correct(id, text) => with_save(edit connection, () => :told(keeper.correct(folder, id, text)))
    :teach(from, into) => with_save(edit connection, () => :told(keeper.teach(folder, from, into)))
    :answer_and_keep(id, text) =>
      with_save(edit connection, () => :kept_and_told(keeper.answer_and_keep(folder, id, text)))
    :keep(id) => with_save(edit connection, () => {
      keeper.keep(folder, id)
      :ok("kept")
    })
    :drop(id) => with_save(edit connection, () => {
      keeper.drop(folder, id)
      :ok("dropped")
    })
    :quit => none
  }
}

// Makes a change that may wait for the disk. Earlier replies shouldn't be held back meanwhile.
fn with_save(edit connection: listener.Connection, change: fn() -> Reply fails Refusal) -> Reply {
  connection.flush()
  change()
}

// ## Ending

// The listener calls this whenever a connection ends, unless handle_connection returned normally.
pub fn send_goodbye(socket: net.Conn, reason: listener.EndReason) {
  match reason {
    :full => _ = Net.write(socket, "BYE full\n")
    :draining => _ = Net.write(socket, "BYE shutting-down\n")
    :too_long => _ = Net.write(socket, error_line("too_long"))  // It was the greeting.
    :idle | :stopped(_) | :closed | :aborted => {}
  }
}
