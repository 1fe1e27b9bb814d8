// What a server finds when it starts again. A scene's DATA is "data", unless it's set.
import codec
import server/scenarios { checkpoint, kill, send_sigterm, start }
import ./helpers {
  Ending, answered, end_server, more_days, more_hours, more_hrs, receive, restart, send,
  teach_unthaw, thaw, unthaw, with_cooks, with_standing,
}

with scenarios

test "a standing question survives a stop or a crash, and so does its drop" {
  ending = each(Ending.all)
  with_standing(["bob", "cat"], () => {
    teach_unthaw()
    expect send("eve", "CORRECT q1 A day per 4 lb.") == "OK 2\n"
    end_server(ending)
    restart(["dee"])
    expect send("eve", "KEPT") == "OK 1\nq1 0 v2 {thaw}\n"
    expect send("eve", "SHOW q1").ends_with("\nanswer v2 A day per 4 lb.\ntaught {unthaw}\n")
    expect send("dee", "ASK {unthaw}") == answered(1, 1, "v2 A day per 4 lb.")
    expect send("dee", "ASK How do I thaw a ham?") == "OK opened t2 q2 1 How do I thaw a ham?\n"
    expect send("eve", "CORRECT q1 Slowly.") == "OK 1\n"
    expect receive("dee") == "CORRECTION q1 v3 Slowly.\n"

    expect send("eve", "DROP q1\nCORRECT q1 Quickly.") == "OK dropped\nOK 1\n"
    end_server(ending)
    restart()
    expect send("eve", "KEPT\nANSWERED\nTOP") == "OK 0\nOK 0\nOK 0\n"
  })
}

test "without DATA, nothing is saved" {
  with_cooks([], () => {
    send_sigterm()
    start(["DATA="])
    restart(["ann"])
    _ = send("ann", "ASK {thaw}")
    expect send("eve", "ANSWER q1 In the fridge.\nKEEP q1") == "OK 1\nOK kept\n"
    restart()
    expect send("eve", "KEPT") == "OK 0\n"
    expect scenarios.count_files_containing("In the fridge.") == 0
  })
}

test "data that can't be read stops the server from starting, with a message" {
  with_standing([], () => {
    kill()
    scenarios.write_file("data/q1.standing", "In the oven.")
    ended = scenarios.run_command("--listen 127.0.0.1:8090")
    expect ended.exit_code == 1 and ended.stdout == ""
    expect ended.stderr.contains("q1.standing") and ended.stderr.contains("is damaged")
  })
}

// The q1.standing of a server that accepted both `more_days` and `more_hrs` for `more_hours`.
const loosely_taught = """
  549a06df85b766766b5f9de6e8b3f762582743616e2049206c6561766520746865207475726b6579206f75742032206d
  6f726520646179733f58244973207475726b6579206f6b2073697474696e67206f75742032206d6f7265206872733f01
  445965732e01582843616e2049206c6561766520746865207475726b6579206f75742032206d6f726520686f7572733f
  """

// Runs `scenario` with that file in the folder, and the server down.
fn with_loosely_taught(scenario: fn()) {
  with_cooks([], () => {
    kill()
    file = codec.from_hex(loosely_taught.replace("\n", "")) else panic("it's hex")
    scenarios.write_file("data/q1.standing", file)
    scenario()
  })
}

test "a wording that was taught before it would have been refused leads to no answer" {
  with_loosely_taught(() => {
    since = checkpoint()
    restart(["ann", "bob"])
    expect send("eve", "SHOW q1")
      == "OK 3\nquestion {more_hours}\nanswer v1 Yes.\ntaught {more_hrs}\n"
    expect since.was_logged(more_days) and not since.was_logged(more_hrs)
    expect send("ann", "ASK {more_days}") == "OK opened t1 q2 1 {more_days}\n"
    expect send("bob", "ASK {more_hrs}") == "OK answered t2 q1 1 {more_hours}\nANSWER q1 v1 Yes.\n"
  })
}

test "a wording that's left out is logged at each start, until its question is next saved" {
  with_loosely_taught(() => {
    for _ in 0..2 {
      start_up = checkpoint()
      restart()
      expect start_up.was_logged(more_days)
    }

    expect send("eve", "CORRECT q1 No.") == "OK 0\n"
    since = checkpoint()
    restart()
    expect not since.was_logged(more_days)
    expect send("eve", "SHOW q1")
      == "OK 3\nquestion {more_hours}\nanswer v2 No.\ntaught {more_hrs}\n"
  })
}

test "a second server can't use the same folder" {
  with_standing([], () => {
    ended = scenarios.run_command("--listen 127.0.0.1:8099")
    expect ended.exit_code == 1 and ended.stdout == ""
  })
}
