// Handles one connection, from its greeting to its end.
import net
import tasks
import server/auth_throttle
import server/config
import server/listener
import ./broker { Hub }
import ./buffering { CommandReader, Writer }
import ./desk { Place, Refusal }
import ./keeper
import ./mail { Outbox }
import ./meaning { Wording }
import ./protocol { BadLine, CookCommand, error_line, max_line_size }
import ./question { CookId, QuestionId }
import ./watch { Watch }

// A connection stays within `memory_per_connection` only if its commands are read by a
// CommandReader, and its replies are sent by a Writer.
pub const options: listener.Options = listener.Options {
  shutdown_timeout: 4s,
  files_per_connection: 0,
  memory_per_connection: 64 << 10,
}

const max_short_line_size = 64

// However a cook's connection ends, this is dropped, and they stop being counted.
unique type Visit { cook: CookId } cleanup Hub.disconnect(cook)

pub fn handle_connection(
  edit connection: listener.Connection,
  experts: config.Tokens,
  folder: Path?,
) {
  connection.mark_idle()

  // A bad greeting closes the connection, since the client may be speaking some other protocol.
  greeting = protocol.parse_greeting(connection.read_line(max_line_size)) catch BadLine(why) {
    return connection.send(error_line(why.name))
  }

  connection.read_timeout = options.idle_timeout
  match greeting {
    :cook => serve_cook(edit connection)
    :expert(token) => match auth_throttle.verify_token_text(connection.socket, token, experts) {
      :valid(name) => serve_expert(edit connection, name, folder)
      :invalid => connection.send(error_line("bad_token"))
      :try_later => connection.send(error_line("try_later"))
    }
  }
}

// ## Cooks

fn serve_cook(edit connection: listener.Connection) {
  if Hub.cook_count() >= max_cooks() or not has_room() { fail listener.EndReason.full }
  visit = Visit { cook: Hub.connect() }
  var commands = CommandReader(options.idle_timeout), writer = Writer(), reply = "OK cook\n"
  loop {
    // Nothing has waited since the command ran, so these notices are all older than its reply.
    outbox = Hub.collect_mail(visit.cook)
    if not deliver(edit connection, edit writer, outbox, reply) { return }
    connection.mark_idle()
    reply = {
      line =
        commands.read(edit connection, broker.doorbell(visit.cook), () => Hub.has_mail(visit.cook))
      match line.map(bytes => parse_in_own_heap(bytes)) {
        none => ""
        some(:ask(wording)) => ask(visit.cook, wording)
        some(:reject(ticket)) => report_place(() => Hub.reject(visit.cook, ticket))
        some(:quit) => break
      }
    } catch BadLine(why) {
      error_line(why.name)
    }
  }

  // Leave before sending, so that nothing more can be added to the last of the mail.
  outbox = Hub.collect_mail(visit.cook)
  _ = take visit
  _ = deliver(edit connection, edit writer, outbox, "OK bye\n")
}

// Reading a long question takes some 50 KB, which the connection's heap would hold on to. So that's
// done in a heap of its own, unless it can't be started, as in a shutdown.
fn parse_in_own_heap(line: [u8]) -> CookCommand {
  if line.size <= max_short_line_size { return protocol.parse_cook_command(line) }
  tasks.isolated(() => protocol.parse_cook_command(line)) catch tasks.StopReport(_) {
    protocol.parse_cook_command(line)
  }
}

// Sends a cook's notices and then the reply. Returns false if the connection has to end.
fn deliver(
  edit connection: listener.Connection,
  edit writer: Writer,
  outbox: Outbox,
  reply: Str,
) -> Bool {
  for notice in outbox.notices { writer.send(edit connection, protocol.notice_line(notice)) }

  writer.send(edit connection, if outbox.is_overflowed { "BYE too-slow\n" } else { reply })
  not outbox.is_overflowed
}

fn ask(cook: CookId, wording: Frozen<Wording>) -> Text {
  if not has_room() { return error_line("full") }
  report_place(() => Hub.ask(cook, wording))
}

// Cooks wait for as long as it takes, so if they could hold every connection, no expert could get
// in to answer them. The listener evicts anyone who holds one of the rest without saying who they
// are.
fn max_cooks() -> Int {
  connections = options.effective_max_connections()
  connections - connections.ceil_div(16)
}

// Connections use memory too, which `has_memory_for_growth` doesn't count. Without room for that,
// the process reaches its limit first, and cuts off cooks and experts who are already here.
fn has_room() -> Bool {
  config.has_memory_for_growth(Hub.cook_count() * options.memory_per_connection)
}

fn report_place(change: fn() -> Place? fails Refusal) -> Text {
  place = change() catch Refusal(why) { return error_line(why.name) }
  protocol.place_lines(place else panic("a cook is connected until their visit is dropped"))
}

// ## Experts

fn serve_expert(edit connection: listener.Connection, name: Str, folder: Path?) {
  connection.send("OK expert {name}\n")
  var commands = CommandReader(options.idle_timeout), writer = Writer(), watching: Watch? = none
  loop {
    if edit watching is some(view) and view.next_update() is some(rows) {
      writer.send_listing(edit connection, "BOARD", rows, protocol.row_line)
    }

    connection.mark_idle()
    reply = {
      line = commands.read(
        edit connection,
        watch.tick,
        () => watching is some(view) and view.is_due(),
      ) else continue
      command = protocol.parse_expert_command(line)

      // Earlier replies shouldn't be held back while this waits for the disk.
      if command is :keep(_) | :answer_and_keep(_, _) | :teach(_, _) | :drop(_) | :correct(_, _) {
        connection.flush()
      }

      match command {
        :top(limit) => {
          writer.send_listing(edit connection, "OK", Hub.top(limit), protocol.row_line)
          continue
        }
        :watch(limit) => {
          watching = Watch(limit)
          "OK watching\n"
        }
        :unwatch => {
          watching = none
          "OK unwatched\n"
        }
        :answered(limit) => {
          writer.send_listing(edit connection, "OK", Hub.answered(limit), protocol.answered_line)
          continue
        }
        :kept(limit) => {
          writer.send_listing(edit connection, "OK", Hub.kept(limit), protocol.answered_line)
          continue
        }
        :show(id) => {
          show(edit connection, edit writer, id)
          continue
        }
        :answer(id, text) => report(() => keeper.answer(id, text))
        :correct(id, text) => report(() => keeper.correct(folder, id, text))
        :merge(from, into) => report(() => keeper.merge(from, into))
        :keep(id) => confirm("kept", () => keeper.keep(folder, id))
        :answer_and_keep(id, text) =>
          report(() => keeper.answer_and_keep(folder, id, text), "OK kept")
        :teach(from, into) => report(() => keeper.teach(folder, from, into))
        :drop(id) => confirm("dropped", () => keeper.drop(folder, id))
        :quit => return connection.send("OK bye\n")
      }
    } catch BadLine(why) {
      error_line(why.name)
    }

    writer.send(edit connection, reply)
  }
}

fn show(edit connection: listener.Connection, edit writer: Writer, id: QuestionId) {
  detail = Hub.detail(id) catch Refusal(why) {
    return writer.send(edit connection, error_line(why.name))
  }

  start = protocol.detail_lines(detail)
  writer.send_lines(edit connection, start, detail.taught, protocol.taught_line)
}

// Makes a change, and replies with the number of cooks who were told of it.
fn report(change: fn() -> Size fails Refusal, heading: Str = "OK") -> Text {
  told = change() catch Refusal(why) { return error_line(why.name) }
  "{heading} {told}\n"
}

fn confirm(word: Str, change: fn() fails Refusal) -> Text {
  change() catch Refusal(why) { return error_line(why.name) }
  "OK {word}\n"
}

// ## Ending

// The listener calls this whenever a connection ends, unless handle_connection returned normally.
pub fn send_goodbye(socket: net.Conn, reason: listener.EndReason) {
  match reason {
    :full => _ = Net.write(socket, "BYE full\n")
    :draining => _ = Net.write(socket, "BYE shutting-down\n")
    :too_long => _ = Net.write(socket, error_line("too_long"))  // It was the greeting.
    :idle | :stopped(_) | :closed | :aborted => {}
  }
}
