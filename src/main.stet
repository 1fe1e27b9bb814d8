// EXPERTS=name:token,… [DATA=FOLDER] broker --listen HOST:PORT
//
// Merges cooks' questions, and copies each answer to everyone who asked. README.md has the
// protocol.
import cli
import net
import semaphore
import settings
import tasks
import server/auth_throttle
import server/config
import server/listener
import ./broker { Broker, Hub }
import ./keeper { Progress, Saves, Turns }
import ./shelf
import ./talk
import ./watch

data Options is cli.Cli {
  listen: net.Address,  // where cooks and experts connect
}

// **Experts.** Only a connection whose own token was accepted can answer, correct, merge, keep,
// teach or drop. `shelf.load` only builds the first broker, from what experts saved.
claim before talk.serve_expert inside talk.handle_connection {
  last auth_throttle.verify_token_text returned :valid(_)
}

claim never uses Hub.answer except [talk.serve_expert]
claim never uses Hub.correct except [talk.serve_expert]
claim never uses Hub.merge except [talk.serve_expert]
claim never uses Hub.keep except [talk.serve_expert, shelf.load]
claim never uses Hub.teach except [talk.serve_expert, shelf.load]
claim never uses Hub.drop except [talk.serve_expert]

// **Saving.** Every change goes through the keeper, which saves it first if it has to be saved.
claim never uses Hub.answer except [keeper.answer, keeper.answer_and_keep]
claim never uses Hub.correct except [keeper.correct]
claim never uses Hub.keep except [keeper.keep, keeper.answer_and_keep, shelf.load]
claim never uses Hub.teach except [keeper.teach, shelf.load]
claim never uses Hub.drop except [keeper.drop]

// The exit code is 2 for a bad setting, and 1 for any other failure.
fn main() {
  Options { listen: address } = cli.read<Options>("broker")
  experts = config.tokens_from_env("EXPERTS")
  folder = settings.path("DATA")
  _lock = if folder is some(path) { some(shelf.lock(path)) } else { none }
  loaded = if folder is some(path) { shelf.load(path) } else { Broker() }
  with Hub = take loaded, Saves = Progress(), Turns = semaphore.Semaphore(1) {
    has_listened = listener.serve(
      address.host,
      address.port,
      talk.options,
      port => Console.line("listening on {address.line_with_port(port)}"),
      connection => talk.handle_connection(edit connection, experts, folder),
      talk.send_goodbye,
      background: () => {
        _ = tasks.all(watch.run_ticks, () => keeper.run_repairs(folder))
      },
    )
    if not has_listened { tasks.quit(1) }
  }
}
