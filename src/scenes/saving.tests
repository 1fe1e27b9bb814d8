// Saves that fail, and clients who act during one.
import tasks
import server/scenarios { kill, power_loss, set_disk_fault, wait }
import ./helpers {
  Ending, answered, at_once, end_server, fridge, max_token, receive, restart, send, thaw, unthaw,
  with_cooks, with_standing, with_two_waiting,
}

with scenarios

// Leaves q1 standing, q2 open with a wording for it, and q3 answered, all followed by bob.
fn with_changes_due(scenario: fn()) {
  with_standing(["bob"], () => {
    _ = send("bob", "ASK {unthaw}\nASK thaw ham\nASK {thaw}")
    _ = send("eve", "ANSWER q3 Slowly.")
    _ = receive("bob")
    scenario()
  })
}

// All that's saved of each standing question, newest first.
fn standing_lines() -> List<Text> {
  listing = send("eve", "KEPT")
  listing.lines()[1..].flat_map(row => {
    shown = send("eve", "SHOW {row.cut(' ').0}")
    shown.lines()[1..].filter(line => not line.starts_with("asked")).map(line => Text(line))
  })
}

const unchanged: List<Text> = ["question {thaw}", "answer v1 In the fridge."]

table Change      | command: Str         | reply: Str {
  keep            | "KEEP q3"            | "OK kept\n"
  answer_and_keep | "KEEP q2 In water."  | "OK kept 1\n"
  teach           | "TEACH q2 q1"        | "OK 1\n"
  correct         | "CORRECT q1 Slowly." | "OK 1\n"
  drop            | "DROP q1"            | "OK dropped\n"
}

fn lines_after(change: Change) -> List<Text> {
  match change {
    :keep => ["question thaw ham", "answer v1 Slowly.", unchanged[0], unchanged[1]]
    :answer_and_keep => ["question {unthaw}", "answer v1 In water.", unchanged[0], unchanged[1]]
    :teach => unchanged + ["taught {unthaw}"]
    :correct => [unchanged[0], "answer v2 Slowly."]
    :drop => []
  }
}

fn expect_same_after_restart() {
  before = standing_lines()
  power_loss()
  restart()
  expect standing_lines() == before
}

// ## Saves that fail

test "a change that isn't saved isn't made, and cooks are still served" {
  change = each(Change.all)
  with_changes_due(() => {
    _ = send("cat", "COOK")
    set_disk_fault(:error)
    expect send("eve", change.command) == "ERR not-saved\n"
    expect receive("bob") == ""
    expect send("eve", "KEPT\nTOP") == "OK 1\nq1 1 v1 {thaw}\nOK 1\nq2 1 t2 open {unthaw}\n"
    expect send("cat", "ASK {thaw}") == answered(5, 2)
    expect send("cat", "ASK {unthaw}\nASK carve duck").starts_with("OK matched t6 q2 2 ")
    expect send("eve", "ANSWER q4 Thinly.\nCORRECT q4 Thickly.") == "OK 1\nOK 1\n"

    _ = send("cat", "QUIT")
    set_disk_fault(:ok)
    expect send("eve", change.command) == change.reply
  })
}

test "a save that fails once its file has changed is undone, by the next one or soon anyway" {
  change = each(Change.all)
  with_changes_due(() => {
    _ = send("bob", "ASK carve duck")

    // A save syncs its file and then the folder, and a drop only has the folder.
    set_disk_fault(:error_after(if change is :drop { 0 } else { 1 }))
    expect send("eve", change.command) == "ERR not-saved\n"
    set_disk_fault(:ok)
    if each(true, false) {
      expect send("eve", "ANSWER q4 Thinly.\nKEEP q4\nDROP q4") == "OK 1\nOK kept\nOK dropped\n"
    } else {
      wait(2s)
    }

    end_server(each(Ending.all))
    restart()
    expect standing_lines() == unchanged
  })
}

test "keeping a question again saves it, if a failed drop may have removed it" {
  with_standing([], () => {
    set_disk_fault(:error)
    expect send("eve", "DROP q1\nKEEP q1").lines() == ["ERR not-saved", "ERR not-saved"]
    set_disk_fault(:ok)
    expect send("eve", "KEEP q1") == "OK kept\n"
    kill()
    restart()
    expect standing_lines() == unchanged
  })
}

test "a full disk doesn't stop a drop, even after a save has failed" {
  with_changes_due(() => {
    expect send("eve", "KEEP q3") == "OK kept\n"
    set_disk_fault(:full)
    expect send("eve", "CORRECT q1 Slowly.\nDROP q3") == "ERR not-saved\nOK dropped\n"
  })
}

test "whatever fails, a change is whole or absent, and it's there if anyone heard of it" {
  change = each(Change.all)
  with_changes_due(() => {
    (reply, news) =
      simulate(() => tasks.all(() => send("eve", change.command), () => receive("bob")))
    power_loss()
    restart()
    found = standing_lines()
    is_heard = ["ANSWER", "MERGED", "CORRECTION"].any(word => news.starts_with(word))
    if reply == change.reply or is_heard {
      expect found == lines_after(change)
    } else {
      expect found == unchanged or found == lines_after(change)
    }
  })
}

// ## Acting during a save

test "a cook who asks as two experts correct gets every version from their first, in order" {
  with_standing(["bob"], () => {
    _ = send("max", "EXPERT {max_token}")
    replies = at_once([("eve", "CORRECT q1 eve"), ("max", "CORRECT q1 max"), ("bob", "ASK {thaw}")])
    seen = replies[2] + receive("bob")
    corrections = replies[..2].count(reply => reply == "OK 1\n")
    due: List<Text> = ["CORRECTION q1 v2", "CORRECTION q1 v3"]
    expect seen.lines()[1..].map(line => line.words().list().first_items(3).join(" "))
      == ["ANSWER q1 v{3 - corrections}"] + due.last_items(corrections)
    expect seen.ends_with(standing_lines()[1].trim_prefix("answer") + "\n")
    expect_same_after_restart()
  })
}

test "when two experts keep questions that read the same, one gets a conflict" {
  with_cooks(["ann"], () => {
    _ = send("max", "EXPERT {max_token}")
    for id in ["q1", "q2"] {
      _ = send("ann", "ASK {thaw}")
      _ = send("eve", "ANSWER {id} Slowly.")
    }

    expect at_once([("eve", "KEEP q1"), ("max", "KEEP q2")]).sorted()
      == ["ERR conflict\n", "OK kept\n"]
    expect_same_after_restart()
  })
}

test "a question that's corrected as it's kept is saved with the correction" {
  with_changes_due(() => {
    _ = send("max", "EXPERT {max_token}")
    expect at_once([("eve", "KEEP q3"), ("max", "CORRECT q3 Quickly.")]) == ["OK kept\n", "OK 1\n"]
    expect standing_lines().has("answer v2 Quickly.")
    expect_same_after_restart()
  })
}

test "a question is either taught or dealt with by another expert, and never both" {
  rival = each("ANSWER q2 In water.", "MERGE q2 q3")
  with_changes_due(() => {
    _ = send("max", "EXPERT {max_token}")
    replies = at_once([("eve", "TEACH q2 q1"), ("max", rival)])
    is_taught = replies[0] == "OK 1\n"
    expect replies.count(reply => reply.starts_with("OK")) == 1
    expect standing_lines() == if is_taught { lines_after(:teach) } else { unchanged }
    expect_same_after_restart()
  })
}

test "a drop that races a change to its question is never undone by it" {
  change = each(Change.teach, Change.correct)
  with_changes_due(() => {
    _ = send("max", "EXPERT {max_token}")
    expect at_once([("eve", change.command), ("max", "DROP q1")])[1] == "OK dropped\n"
    expect standing_lines() == []
    expect_same_after_restart()
  })
}

test "a question whose last cook leaves as it's kept or taught is saved just if that's accepted" {
  change = each(Change.keep, Change.teach)
  with_changes_due(() => {
    reply = at_once([("eve", change.command), ("bob", "QUIT")])[0]
    is_refused = reply == "ERR no-such-question\n"
    expect is_refused or reply == change.reply or (change is :teach and reply == "OK 0\n")
    expect standing_lines() == if is_refused { unchanged } else { lines_after(change) }
    expect_same_after_restart()
  })
}

test "when two experts answer with KEEP or otherwise, the cook gets just the one that wins" {
  rival = each("ANSWER q2 Slowly.", "KEEP q2 Slowly.", "MERGE q2 q3", "TEACH q2 q1")
  with_changes_due(() => {
    _ = send("max", "EXPERT {max_token}")
    replies = at_once([("eve", "KEEP q2 In water."), ("max", rival)])
    news = receive("bob")
    expect news.count("ANSWER") == 1
    if replies[0] == "OK kept 1\n" {
      expect replies[1] == "ERR already-answered\n" and news == "ANSWER q2 v1 In water.\n"
      expect standing_lines() == lines_after(:answer_and_keep)
    } else {
      expect replies[1].starts_with("OK ") and not news.contains("In water.")
      expect not standing_lines().has("answer v1 In water.")
    }

    expect_same_after_restart()
  })
}

test "a KEEP with a text that races another for the same meaning answers nobody if it loses" {
  with_changes_due(() => {
    _ = send("max", "EXPERT {max_token}")
    expect send("bob", "ASK thaw ham") == "OK opened t5 q4 1 thaw ham\n"
    replies = at_once([("eve", "KEEP q4 Quickly."), ("max", "KEEP q3")])
    if replies[0] == "OK kept 1\n" {
      expect replies[1] == "ERR conflict\n" and receive("bob") == "ANSWER q4 v1 Quickly.\n"
    } else {
      expect replies == ["ERR conflict\n", "OK kept\n"] and receive("bob") == ""
    }

    expect_same_after_restart()
  })
}

test "a cook who asks as a question is answered with KEEP gets the answer once" {
  with_two_waiting(["cat"], () => {
    replies = at_once([("eve", "KEEP q1 In the fridge."), ("cat", "ASK {thaw}")])
    expect [replies[0], replies[1] + receive("cat")]
      == if replies[1].starts_with("OK matched") {
        ["OK kept 3\n", "OK matched t3 q1 3 {thaw}\n{fridge}"]
      } else {
        ["OK kept 2\n", answered(3, 3)]
      }
  })
}

test "an answer with KEEP waits for its save, and goes to the cooks who are there by then" {
  with_two_waiting(["cat", "dee"], () => {
    _ = send("max", "EXPERT {max_token}")
    set_disk_fault(:stalled("data"))
    expect send("eve", "TOP\nKEEP q1 In the fridge.") == "OK 1\nq1 2 t1 open {thaw}\n"
    expect send("cat", "ASK {thaw}") == "OK matched t3 q1 3 {thaw}\n"
    expect send("dee", "ASK {thaw}") == "OK matched t4 q1 4 {thaw}\n"
    expect send("ann", "QUIT") == "OK bye\n"
    expect send("bob", "REJECT t2") == "OK opened t2 q2 1 How to defrost turkey\n"
    expect send("max", "CORRECT q1 Slowly.") == ""

    set_disk_fault(:ok)
    expect receive("eve") == "OK kept 2\n" and receive("max") == "OK 2\n"
    for cook in ["cat", "dee"] { expect receive(cook) == "{fridge}CORRECTION q1 v2 Slowly.\n" }

    expect receive("bob") == ""
    expect_same_after_restart()
  })
}

test "an answer with KEEP stands even if all of its cooks leave during the save" {
  with_two_waiting(["cat", "dee"], () => {
    set_disk_fault(:stalled("data"))
    expect send("eve", "KEEP q1 In the fridge.") == ""
    for cook in ["ann", "bob"] { expect send(cook, "QUIT") == "OK bye\n" }

    expect send("cat", "ASK {thaw}") == "OK opened t3 q2 1 {thaw}\n"

    set_disk_fault(:ok)
    expect receive("eve") == "OK kept 0\n"
    expect send("eve", "TOP\nKEPT") == "OK 1\nq2 1 t3 open {thaw}\nOK 1\nq1 0 v1 {thaw}\n"
    expect send("dee", "ASK {thaw}") == answered(4, 1)
    expect_same_after_restart()
  })
}

test "a save that hangs holds up no cook, and no answer to another question" {
  with_changes_due(() => {
    _ = send("max", "EXPERT {max_token}")
    set_disk_fault(:stalled("data"))
    expect send("eve", "TOP 1\nCORRECT q1 Slowly.") == "OK 1\nq2 1 t2 open {unthaw}\n"
    expect send("bob", "ASK {thaw}") == answered(5, 1)
    expect send("max", "ANSWER q2 In water.") == "OK 1\n"
    set_disk_fault(:ok)
    expect receive("eve") == "OK 1\n"
    expect receive("bob") == "ANSWER q2 v1 In water.\nCORRECTION q1 v2 Slowly.\n"
  })
}
