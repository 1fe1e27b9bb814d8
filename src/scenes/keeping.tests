// Standing questions, and both forms of `KEEP`.
import server/scenarios { close, wait }
import ./helpers {
  answered, fridge, receive, send, thaw, unthaw, with_cooks, with_standing, with_two_waiting,
}

with scenarios

// ## Standing questions

test "a standing question outlasts its cooks, and can be shown, corrected and merged into" {
  with_standing(["bob"], () => {
    expect send("eve", "KEEP q1\nCORRECT q1 Slowly.") == "OK kept\nOK 0\n"
    expect send("eve", "SHOW q1") == "OK 2\nquestion {thaw}\nanswer v2 Slowly.\n"
    _ = send("bob", "ASK thaw ham")
    expect send("eve", "MERGE q2 q1") == "OK 1\n"
    expect receive("bob") == "MERGED q2 q1 {thaw}\nANSWER q1 v2 Slowly.\n"
  })
}

test "the list of kept questions is the list of answered ones, without the others" {
  with_standing(["bob"], () => {
    _ = send("bob", "ASK thaw ham\nASK thaw duck")
    _ = send("eve", "ANSWER q2 Slowly.\nANSWER q3 Slowly.\nKEEP q2")
    expect send("eve", "ANSWERED") == "OK 3\nq3 1 v1 thaw duck\nq2 1 v1 thaw ham\nq1 0 v1 {thaw}\n"
    expect send("eve", "KEPT") == "OK 2\nq2 1 v1 thaw ham\nq1 0 v1 {thaw}\n"
    expect send("eve", "KEPT 1") == "OK 1\nq2 1 v1 thaw ham\n"
    expect send("eve", "KEPT {each("0", "1001", "x")}") == "ERR bad-command\n"
  })
}

test "a question can't be kept if it's apart, or reads the same as one that's standing" {
  with_cooks(["ann", "bob"], () => {
    _ = send("ann", "ASK wash turkey")
    _ = send("bob", "ASK rinse turkey\nREJECT t2")
    expect send("eve", "KEEP q2") == "ERR not-answered\n"
    _ = send("eve", "ANSWER q1 No.\nANSWER q2 No.")
    _ = send("ann", "ASK washing turkey")
    expect send("eve", "ANSWER q3 No.\nKEEP q1") == "OK 1\nOK kept\n"
    expect send("eve", "KEEP q2\nKEEP q3\nKEEP q4")
      == "ERR apart\nERR conflict\nERR no-such-question\n"
    expect send("eve", "KEPT") == "OK 1\nq1 1 v1 wash turkey\n"
    expect send("eve", "DROP q1\nKEEP q3") == "OK dropped\nOK kept\n"
  })
}

test "a dropped question that nobody follows is forgotten at once" {
  with_standing(["bob"], () => {
    _ = send("bob", "ASK thaw ham")
    expect send("eve", "DROP q2") == "ERR not-standing\n"
    expect send("eve", "DROP q1") == "OK dropped\n"
    expect send("eve", each("SHOW q1", "DROP q1", "KEEP q1")) == "ERR no-such-question\n"
  })
}

test "only an expert can change or list what's standing" {
  with_standing(["bob"], () => {
    expect send("bob", each("KEEP q1", "TEACH q2 q1", "DROP q1", "KEPT")) == "ERR bad-command\n"
    expect send("eve", each("KEEP", "TEACH q1", "DROP t1", "DROP q1 q1")) == "ERR bad-command\n"
    expect send("eve", "KEPT") == "OK 1\nq1 0 v1 {thaw}\n"
  })
}

test "a later cook gets the corrected answer, and no expert has to act" {
  with_standing(["bob"], () => {
    expect send("eve", "CORRECT q1 A day per 4 lb.") == "OK 0\n"
    expect send("bob", "ASK How to defrost turkey") == answered(2, 1, "v2 A day per 4 lb.")
    expect send("eve", "TOP") == "OK 0\n"
    expect send("eve", "KEPT") == "OK 1\nq1 1 v2 {thaw}\n"
    expect send("bob", "ASK How do I thaw a ham?") == "OK opened t3 q2 1 How do I thaw a ham?\n"
  })
}

test "a cook who is waiting stays there when a question that reads the same is kept" {
  with_cooks(["ann", "bob"], () => {
    _ = send("ann", "ASK {thaw}")
    _ = send("eve", "ANSWER q1 In the fridge.")
    _ = send("bob", "ASK {thaw}")
    expect send("eve", "KEEP q1") == "OK kept\n"
    expect send("bob", "ASK {thaw}") == "OK opened t2 q2 1 {thaw}\n"
    expect send("bob", "ASK How to defrost turkey") == answered(3, 2)
    expect send("eve", "TOP") == "OK 1\nq2 1 t2 open {thaw}\n"
  })
}

test "a cook who rejects a standing answer isn't given it again, and others still are" {
  with_standing(["bob", "cat"], () => {
    expect send("bob", "ASK How to defrost turkey") == answered(2, 1)
    expect send("bob", "REJECT t2") == "OK opened t2 q2 1 How to defrost turkey\n"
    expect send("eve", "TOP") == "OK 1\nq2 1 t2 apart How to defrost turkey\n"
    expect send("bob", "ASK Best way to thaw a turkey")
      == "OK opened t3 q3 1 Best way to thaw a turkey\n"
    expect send("cat", "ASK Best way to thaw a turkey") == answered(4, 2)
    expect send("eve", "CORRECT q1 A day per 4 lb.") == "OK 2\n"
    for cook in ["bob", "cat"] { expect receive(cook) == "CORRECTION q1 v2 A day per 4 lb.\n" }

    _ = send("eve", "ANSWER q2 In water.\nANSWER q3 In water.")
    expect send("eve", "KEEP q2\nKEEP q3") == "ERR apart\nERR conflict\n"
  })
}

test "a rejection from before a question was kept counts, even one of a merge" {
  with_cooks(["ann", "bob"], () => {
    _ = send("ann", "ASK {thaw}")
    _ = send("bob", "ASK {each("How to defrost turkey", "thaw ham")}")
    _ = send("eve", "MERGE q2 q1")
    _ = send("bob", "REJECT t2")
    expect send("eve", "ANSWER q1 In the fridge.\nKEEP q1\nDROP q1\nKEEP q1")
      == "OK 1\nOK kept\nOK dropped\nOK kept\n"
    expect send("bob", "ASK {thaw}").starts_with("OK opened t3 ")
  })
}

test "a rejection leads to an open question, even if a standing one reads the same" {
  with_standing(["bob"], () => {
    _ = send("bob", "ASK thaw ham\nASK carve ham")
    _ = send("eve", "MERGE q2 q3\nANSWER q3 Thinly.")
    _ = send("cat", "COOK\nASK thaw ham")
    expect send("eve", "ANSWER q4 Slowly.\nKEEP q4") == "OK 1\nOK kept\n"
    expect send("bob", "REJECT t2").ends_with("\nOK opened t2 q5 1 thaw ham\n")
  })
}

test "a cook can have a hundred standing answers besides their twenty tickets" {
  with_standing(["bob"], () => {
    for n in 1..=20 {
      expect send("bob", "ASK roast {n} hams").starts_with("OK opened ")
    }

    for n in 1..=100 {
      expect send("bob", "ASK How to defrost turkey") == answered(21 + n, 1)
    }

    expect send("bob", "ASK How to defrost turkey") == "ERR too-many\n"
    expect send("eve", "CORRECT q1 A day per 4 lb.") == "OK 1\n"
    expect receive("bob") == "CORRECTION q1 v2 A day per 4 lb.\n"
  })
}

test "the hundred are counted for each connection, and a rejection doesn't give one back" {
  with_standing(["bob", "cat"], () => {
    _ = send("cat", "ASK thaw ham")
    _ = send("eve", "ANSWER q2 Slowly.\nKEEP q2")
    _ = send("bob", "ASK {thaw}\n".repeat(100).trim())
    expect send("bob", "REJECT t3") == "OK opened t3 q3 1 {thaw}\n"
    expect send("bob", "ASK thaw ham") == "ERR too-many\n"
    expect send("bob", "ASK thaw duck") == "OK opened t103 q4 1 thaw duck\n"
    expect send("cat", "ASK {thaw}") == "ANSWER q2 v1 Slowly.\n" + answered(104, 2)
  })
}

test "a merge sends its answer even to a cook who has had it" {
  with_standing(["bob"], () => {
    _ = send("bob", "ASK {thaw}\nASK thaw ham")
    expect send("eve", "MERGE q2 q1") == "OK 1\n"
    expect receive("bob") == "MERGED q2 q1 {thaw}\nANSWER q1 v1 In the fridge.\n"
  })
}

// ## Answering and keeping at once

// Eve answers and keeps q1, its cooks leave, and then it answers cat.
fn keep_for_cat() {
  expect send("eve", "KEEP q1 In the fridge.") == "OK kept 2\n"
  for cook in ["ann", "bob"] {
    expect receive(cook) == fridge
    close(cook)
  }

  wait(1s)
  expect send("eve", "TOP") == "OK 0\n"
  expect send("eve", "KEPT") == "OK 1\nq1 0 v1 {thaw}\n"
  expect send("cat", "ASK Best way to thaw a turkey") == answered(3, 1)
}

test "an answer that's given with KEEP outlasts its cooks" {
  with_two_waiting(["cat"], keep_for_cat)
}

test "a question that's answered with KEEP can be corrected, taught and dropped" {
  with_two_waiting(["cat", "dee"], () => {
    keep_for_cat()
    expect send("eve", "CORRECT q1 A day per 4 lb.") == "OK 1\n"
    expect receive("cat") == "CORRECTION q1 v2 A day per 4 lb.\n"
    expect send("dee", "ASK {unthaw}") == "OK opened t4 q2 1 {unthaw}\n"
    expect send("eve", "TEACH q2 q1") == "OK 1\n"
    expect send("eve", "DROP q1\nKEPT") == "OK dropped\nOK 0\n"
  })
}

test "KEEP doesn't replace an answer, whether or not it's standing" {
  with_two_waiting([], () => {
    expect send("eve", "ANSWER q1 In the fridge.") == "OK 2\n"
    expect send("eve", "KEEP q1 In cold water.\nKEPT") == "ERR already-answered\nOK 0\n"
    expect send("eve", "KEEP q1\nKEEP q1 In cold water.") == "OK kept\nERR already-answered\n"
    expect send("eve", "SHOW q1").lines().has("answer v1 In the fridge.")
    expect receive("ann") == fridge
  })
}

test "whatever follows the question in KEEP is its answer, even another question's number" {
  with_standing(["bob"], () => {
    _ = send("bob", "ASK {unthaw}")
    expect send("eve", "KEEP q2 q1") == "OK kept 1\n"
    expect receive("bob") == "ANSWER q2 v1 q1\n"
  })
}

test "a bad KEEP with a text leaves the question open" {
  with_two_waiting([], () => {
    expect send("eve", "KEEP q9 In the fridge.") == "ERR no-such-question\n"
    for spaces in ["", "   ", " \t"] {
      expect send("eve", "KEEP q1{spaces}") == "ERR not-answered\n"
    }

    expect send("eve", "KEEP q1 {"x".repeat(2001)}") == "ERR too-long\n"
    expect send("eve", "KEEP q1 Eat it\rraw.") == "ERR bad-text\n"
    expect send("eve", "KEEP t1 In the fridge.") == "ERR bad-command\n"
    expect send("ann", "KEEP q1 In the fridge.") == "ERR bad-command\n"
    expect send("eve", "TOP") == "OK 1\nq1 2 t1 open {thaw}\n"

    longest = "x".repeat(2000)
    expect send("eve", each("KEEP q1 {longest}", "keep  q1\t {longest} ")) == "OK kept 2\n"
    expect receive("bob") == "ANSWER q1 v1 {longest}\n"
  })
}

test "a question that's apart can't be answered with KEEP" {
  with_two_waiting([], () => {
    expect send("bob", "REJECT t2") == "OK opened t2 q2 1 How to defrost turkey\n"
    expect send("eve", "KEEP q2 In cold water.") == "ERR apart\n"
    expect send("eve", "KEEP q1 In the fridge.") == "OK kept 1\n"
    expect receive("ann") == fridge
    expect receive("bob") == ""

    // Now it would conflict too, and then it has an answer as well.
    expect send("eve", "KEEP q2 In cold water.") == "ERR apart\n"
    expect send("eve", "ANSWER q2 In water.\nKEEP q2 In water.") == "OK 1\nERR already-answered\n"
  })
}

test "a question that reads the same as a standing one is left open by KEEP" {
  with_cooks(["ann"], () => {
    _ = send("ann", "ASK {thaw}")
    _ = send("eve", "ANSWER q1 In the fridge.")
    _ = send("ann", "ASK {thaw}")
    expect send("eve", "KEEP q1\nKEEP q2 In cold water.") == "OK kept\nERR conflict\n"
    expect receive("ann") == ""
    expect send("eve", "TOP\nKEPT") == "OK 1\nq2 1 t2 open {thaw}\nOK 1\nq1 1 v1 {thaw}\n"
    expect send("eve", "DROP q1\nKEEP q2 In cold water.") == "OK dropped\nOK kept 1\n"
  })
}
