// What the scenes share. A scene runs the real main on a simulated network, clock and disk, so a
// wait takes no time and a race can be repeated.
import tasks
import server/scenarios { close, kill, power_loss, send_sigterm, start, write_bytes }
import ../main

// ## The server and its clients

pub const eve_token = "eve-0123456789abcdef"
pub const max_token = "max-0123456789abcdef"

// Starts the server, connects the cooks and an expert named eve, and runs `scenario`.
pub fn with_cooks(cooks: [Str], scenario: fn()) {
  settings = ["--listen", "127.0.0.1:8090", "EXPERTS=eve:{eve_token},max:{max_token}"]
  scenarios.run(main.main, settings: settings.map(setting => setting[..]), () => {
    expect send("eve", "EXPERT {eve_token}") == "OK expert eve\n"
    for cook in cooks { expect send(cook, "COOK") == "OK cook\n" }

    scenario()
  })
}

// Sends a line on the named connection, which stays open, and returns what arrives within a second.
pub fn send(connection: Str, line: Str) -> Text {
  write_bytes(connection, "{line}\n", 1s).bytes().utf8_lossy()
}

pub fn receive(connection: Str) -> Text { write_bytes(connection, "", 1s).bytes().utf8_lossy() }

// Sends each line at the same time, in every order that the simulation can find.
pub fn at_once(steps: [(Str, Str)]) -> List<Text> {
  simulate(only: [], () => tasks.map(steps, ((who, line)) => send(who, line)))
}

// ## Restarts

// Starts the server again once it has ended. Eve signs in, and the cooks are new ones.
pub fn restart(cooks: [Str] = []) {
  start([])
  close("eve")
  expect send("eve", "EXPERT {eve_token}") == "OK expert eve\n"
  for cook in cooks { expect send(cook, "COOK") == "OK cook\n" }
}

pub type Ending = stop | kill | power_loss

pub fn end_server(ending: Ending) {
  match ending {
    :stop => send_sigterm()
    :kill => kill()
    :power_loss => power_loss()
  }
}

// ## Standing questions

pub const thaw = "How do I thaw a turkey?"
pub const unthaw = "how do you unthaw a turkey"
pub const fridge = "ANSWER q1 v1 In the fridge.\n"

// `TEACH` accepts the last of these for the first, but not the second.
pub const more_hours = "Can I leave the turkey out 2 more hours?"
pub const more_days = "Can I leave the turkey out 2 more days?"
pub const more_hrs = "Is turkey ok sitting out 2 more hrs?"

// Runs `scenario` once ann and bob are waiting at q1.
pub fn with_two_waiting(cooks: [Str], scenario: fn()) {
  with_cooks(cooks, () => {
    expect send("ann", "COOK\nASK {thaw}") == "OK cook\nOK opened t1 q1 1 {thaw}\n"
    expect send("bob", "COOK\nASK How to defrost turkey") == "OK cook\nOK matched t2 q1 2 {thaw}\n"
    scenario()
  })
}

// Runs `scenario` once q1 is standing, and the cook who asked it has left.
pub fn with_standing(cooks: [Str], scenario: fn()) {
  with_cooks(cooks, () => {
    expect send("ann", "COOK\nASK {thaw}") == "OK cook\nOK opened t1 q1 1 {thaw}\n"
    expect send("eve", "KEEP q1") == "ERR not-answered\n"
    expect send("eve", "ANSWER q1 In the fridge.") == "OK 1\n"
    expect send("eve", "KEEP q1") == "OK kept\n"
    expect send("ann", "QUIT") == "ANSWER q1 v1 In the fridge.\nOK bye\n"
    scenario()
  })
}

// What a cook is sent when q1 answers their ask.
pub fn answered(ticket: Int, waiting: Int, answer: Str = "v1 In the fridge.") -> Text {
  "OK answered t{ticket} q1 {waiting} {thaw}\nANSWER q1 {answer}\n"
}

// With q1 standing, bob's wording is taught to it, and then answers cat.
pub fn teach_unthaw() {
  expect send("bob", "ASK {unthaw}") == "OK opened t2 q2 1 {unthaw}\n"
  expect send("eve", "TEACH q2 q1") == "OK 1\n"
  expect receive("bob") == "MERGED q2 q1 {thaw}\nANSWER q1 v1 In the fridge.\n"
  expect send("cat", "ASK Hi, how do I unthaw a turkey?") == answered(3, 2)
}
