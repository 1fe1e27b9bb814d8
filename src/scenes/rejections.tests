// Cooks rejecting a match.
import server/scenarios
import ./helpers { at_once, max_token, receive, send, with_cooks }

with scenarios

test "a cook who rejects a match goes ahead of those who asked later, in their own words" {
  with_cooks(["ann", "bo", "cy"], () => {
    _ = send("ann", "ASK Can I wash a turkey?")
    _ = send("bo", "ASK Should I rinse the turkey?")
    _ = send("cy", "ASK thaw ham")
    expect send("bo", "REJECT t2") == "OK opened t2 q3 1 Should I rinse the turkey?\n"
    expect send("eve", "TOP").lines() == [
      "OK 3",
      "q1 1 t1 open Can I wash a turkey?",
      "q3 1 t2 apart Should I rinse the turkey?",
      "q2 1 t3 open thaw ham",
    ]

    // Asking again, in any words, doesn't undo it, and later cooks still join the first question.
    expect send("bo", "ASK Should I rinse the turkey?")
      == "OK opened t2 q3 1 Should I rinse the turkey?\n"
    expect send("bo", "ASK wash turkey") == "OK opened t4 q4 1 wash turkey\n"
    expect send("cy", "ASK wash turkey") == "OK matched t5 q1 2 Can I wash a turkey?\n"
    expect send("eve", "ANSWER q1 You can.") == "OK 2\n"
    expect receive("bo") == ""
  })
}

test "a cook can reject a match with their own question" {
  (whole, pieces) = ("How long do I roast a 3 lb chicken?", "How long do I roast 3 lb of chicken?")
  with_cooks(["ann"], () => {
    expect send("ann", "ASK {whole}") == "OK opened t1 q1 1 {whole}\n"
    expect send("ann", "ASK {pieces}") == "OK matched t2 q1 1 {whole}\n"
    expect send("ann", "REJECT t2") == "OK opened t2 q2 1 {pieces}\n"
    expect send("ann", "ASK {whole}") == "OK opened t1 q1 1 {whole}\n"
    expect send("ann", "ASK {pieces}") == "OK opened t2 q2 1 {pieces}\n"
    expect send("eve", "TOP") == "OK 2\nq1 1 t1 open {whole}\nq2 1 t2 apart {pieces}\n"
  })
}

test "a cook who asks again after their own answer isn't put back with what they rejected" {
  with_cooks(["ann", "bo"], () => {
    _ = send("ann", "ASK wash turkey")
    _ = send("bo", "ASK rinse turkey\nREJECT t2")
    _ = send("eve", "ANSWER q2 No.")
    expect send("bo", "ASK rinse turkey") == "ANSWER q2 v1 No.\nOK opened t3 q3 1 rinse turkey\n"

    // A later question with that meaning isn't the one that they rejected.
    _ = send("eve", "ANSWER q1 No.\nANSWER q3 Still no.")
    _ = send("ann", "ASK wash turkey")
    expect send("bo", "ASK rinse turkey").ends_with("\nOK matched t5 q4 2 wash turkey\n")
  })
}

test "rejecting a merge doesn't put a cook back with a question that they rejected before" {
  with_cooks(["ann", "bo"], () => {
    _ = send("bo", "ASK rinse turkey\nASK thaw ham")
    _ = send("eve", "ANSWER q2 Slowly.\nMERGE q1 q2")
    _ = send("ann", "ASK wash turkey")
    expect send("bo", "ASK rinse turkey").ends_with("\nOK matched t4 q3 2 wash turkey\n")
    expect send("bo", "REJECT t4") == "OK opened t4 q4 1 rinse turkey\n"
    expect send("bo", "REJECT t1") == "OK opened t1 q5 1 rinse turkey\n"
  })
}

test "cooks who reject an expert's merge get back together" {
  with_cooks(["ann", "bo", "cy"], () => {
    _ = send("ann", "ASK roast a duck")
    _ = send("bo", "ASK roasting duck")
    _ = send("cy", "ASK roast a goose")
    _ = send("eve", "MERGE q1 q2")
    expect send("bo", "REJECT t2")
      == "MERGED q1 q2 roast a goose\nOK opened t2 q3 1 roasting duck\n"
    expect send("ann", "REJECT t1")
      == "MERGED q1 q2 roast a goose\nOK matched t1 q3 2 roasting duck\n"
    expect send("eve", "TOP") == "OK 2\nq3 2 t1 open roasting duck\nq2 1 t3 open roast a goose\n"
  })
}

test "a cook who rejects one of two merged asks still waits for the other" {
  with_cooks(["ann"], () => {
    _ = send("ann", "ASK roast a duck\nASK roast a goose")
    _ = send("eve", "MERGE q1 q2")
    _ = send("ann", "REJECT t1")
    expect send("eve", "TOP") == "OK 2\nq3 1 t1 open roast a duck\nq2 1 t2 open roast a goose\n"
  })
}

test "a cook can reject a match after its answer, and still gets the corrections" {
  with_cooks(["ann", "bo"], () => {
    _ = send("ann", "ASK wash turkey")
    _ = send("bo", "ASK rinse turkey")
    _ = send("eve", "ANSWER q1 Yes.")
    _ = send("ann", "QUIT")
    expect send("bo", "REJECT t2") == "ANSWER q1 v1 Yes.\nOK opened t2 q2 1 rinse turkey\n"
    expect send("eve", "CORRECT q1 No, it spreads germs.") == "OK 1\n"
    expect receive("bo") == "CORRECTION q1 v2 No, it spreads germs.\n"
  })
}

test "a cook who is waiting on twenty can still reject, and then has one more to wait for" {
  with_cooks(["ann", "bob"], () => {
    _ = send("ann", "ASK freeze gravy")
    _ = send("bob", "ASK freezing gravy")
    expect send("eve", "ANSWER q1 Yes.") == "OK 2\n"
    _ = receive("bob")
    for n in 1..=20 {
      expect send("bob", "ASK boil {n} eggs") == "OK opened t{n + 2} q{n + 1} 1 boil {n} eggs\n"
    }

    expect send("bob", "REJECT t2") == "OK opened t2 q22 1 freezing gravy\n"
    _ = send("eve", "ANSWER q2 Briefly.")
    expect send("bob", "ASK thaw ham") == "ANSWER q2 v1 Briefly.\nERR too-many\n"
    _ = send("eve", "ANSWER q3 Briefly.")
    expect send("bob", "ASK thaw ham") == "ANSWER q3 v1 Briefly.\nOK opened t23 q23 1 thaw ham\n"
  })
}

test "a cook can reject only their own matches" {
  with_cooks(["ann", "bo"], () => {
    _ = send("ann", "ASK wash turkey")
    _ = send("bo", "ASK rinse turkey")
    expect send("ann", "REJECT t1") == "ERR not-a-match\n"
    expect send("ann", each("REJECT t2", "REJECT t3")) == "ERR no-such-ticket\n"
    expect send("bo", each("REJECT", "REJECT q1")) == "ERR bad-command\n"
    expect send("eve", "TOP") == "OK 1\nq1 2 t1 open wash turkey\n"
  })
}

test "a rejection that races a merge and an answer always leaves the cook waiting" {
  with_cooks(["ann", "bo"], () => {
    _ = send("max", "EXPERT {max_token}")
    _ = send("ann", "ASK wash turkey\nASK wash duck")
    _ = send("bo", "ASK rinse turkey")
    replies = at_once([("eve", "MERGE q1 q2"), ("max", "ANSWER q2 No."), ("bo", "REJECT t3")])
    expect replies[2].ends_with("OK opened t3 q3 1 rinse turkey\n")
    expect send("eve", "TOP").starts_with("OK 1\nq3 1 t3 ")
  })
}
