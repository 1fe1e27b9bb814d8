// Experts answering, correcting and merging.
import server/scenarios { close, wait, write_bytes, write_bytes_until }
import ./helpers { at_once, max_token, receive, send, with_cooks }

with scenarios

// ## Answers

test "an answer goes once to each cook who asked, and to nobody else" {
  with_cooks(["ann", "bo", "cy"], () => {
    _ = send("ann", "ASK Can I freeze gravy?")
    _ = send("bo", "ASK freezing gravy")
    _ = send("bo", "ASK is it ok to freeze gravy")
    _ = send("cy", "ASK Can I not freeze gravy?")
    expect send("eve", "ANSWER q1 Yes, for four months.") == "OK 2\n"
    expect receive("ann") == "ANSWER q1 v1 Yes, for four months.\n"
    expect receive("bo") == "ANSWER q1 v1 Yes, for four months.\n"
    expect receive("cy") == ""
    expect send("eve", "TOP") == "OK 1\nq2 1 t4 open Can I not freeze gravy?\n"
  })
}

test "a cook with two tickets for a question is counted once, and told once" {
  with_cooks(["ann"], () => {
    expect send("ann", "ASK How do I thaw a turkey?\nASK How to defrost turkey").lines()
      == ["OK opened t1 q1 1 How do I thaw a turkey?", "OK matched t2 q1 1 How do I thaw a turkey?"]
    expect send("eve", "SHOW q1").lines() == [
      "OK 3",
      "question How do I thaw a turkey?",
      "asked 1 How do I thaw a turkey?",
      "asked 1 How to defrost turkey",
    ]
    expect send("eve", "ANSWER q1 In the fridge.") == "OK 1\n"
    expect receive("ann") == "ANSWER q1 v1 In the fridge.\n"
    expect send("eve", "CORRECT q1 A day per 4 lb.") == "OK 1\n"
    expect receive("ann") == "CORRECTION q1 v2 A day per 4 lb.\n"
  })
}

test "an answered question is closed, and asking it again opens a new one" {
  with_cooks(["ann", "bo"], () => {
    _ = send("ann", "ASK freeze gravy")
    _ = send("eve", "ANSWER q1 Yes.")
    expect send("eve", "ANSWER q1 No.") == "ERR already-answered\n"
    expect send("bo", "ASK freeze gravy") == "OK opened t2 q2 1 freeze gravy\n"
    expect send("ann", "ASK freeze gravy") == "ANSWER q1 v1 Yes.\nOK matched t3 q2 2 freeze gravy\n"
  })
}

test "a bad answer isn't sent" {
  with_cooks(["ann", "bo"], () => {
    _ = send("ann", "ASK freeze gravy")
    expect send("bo", "ANSWER q1 No.") == "ERR bad-command\n"
    expect send("eve", "ANSWER q2 No.") == "ERR no-such-question\n"
    expect send("eve", each("ANSWER q1", "ANSWER q1  ", "ANSWER t1 No.")) == "ERR bad-command\n"
    expect send("eve", "ANSWER q1 {"x".repeat(2001)}") == "ERR too-long\n"
    expect receive("ann") == ""
  })
}

test "an answer reaches a cook who is halfway through typing" {
  with_cooks(["ann"], () => {
    _ = send("ann", "ASK freeze gravy")
    _ = write_bytes("ann", "ASK thaw", 1s)
    _ = send("eve", "ANSWER q1 Yes.")
    expect receive("ann") == "ANSWER q1 v1 Yes.\n"
    expect send("ann", " ham") == "OK opened t2 q2 1 thaw ham\n"
  })
}

test "an answer reaches a cook who is halfway through a line that's too long" {
  with_cooks(["ann"], () => {
    _ = send("ann", "ASK freeze gravy")
    _ = write_bytes("ann", "ASK {"x".repeat(3000)}", 1s)
    expect send("eve", "ANSWER q1 Yes.") == "OK 1\n"
    expect receive("ann") == "ANSWER q1 v1 Yes.\n"
  })
}

// The sizes are on both sides of the longest line, and of its multiples.
test "whatever a client is halfway through, they get their news, and then one reply" {
  size = each(1, 500, 2099, 2100, 2101, 2102, 4200, 4201, 4202, 100_000)
  (before, after) = each(("", "\n"), ("", "\r\n"), ("\r", "\n"), ("", "QUIT\n"))
  with_cooks(["ann"], () => {
    _ = send("ann", "ASK freeze gravy")
    expect send("max", "EXPERT {max_token}\nWATCH").ends_with("open freeze gravy\n")
    for client in ["ann", "max"] {
      expect write_bytes(client, "x".repeat(size) + before, 1s).bytes() == ""
    }

    _ = send("eve", "ANSWER q1 No.\nCORRECT q1 Yes.")
    wait(2s)
    expect receive("ann") == "ANSWER q1 v1 No.\nCORRECTION q1 v2 Yes.\n"
    expect receive("max") == "BOARD 0\n"

    reason = if size + after.trim().size > 2100 { "too-long" } else { "bad-command" }
    for client in ["ann", "max"] {
      expect send(client, "{after}QUIT") == "ERR {reason}\nOK bye\n"
    }
  })
}

test "when two experts answer as a cook asks, one answer wins, and the cook isn't lost" {
  with_cooks(["ann", "bo"], () => {
    _ = send("max", "EXPERT {max_token}")
    _ = send("ann", "ASK freeze gravy")
    replies =
      at_once([("eve", "ANSWER q1 Yes."), ("max", "ANSWER q1 No."), ("bo", "ASK freeze gravy")])
    (winner, answer) = if replies[0].starts_with("OK") { (0, "Yes.") } else { (1, "No.") }
    expect replies[1 - winner] == "ERR already-answered\n"
    expect receive("ann") == "ANSWER q1 v1 {answer}\n"

    expect replies[2] + receive("bo")
      == if replies[winner] == "OK 2\n" {
        "OK matched t2 q1 2 freeze gravy\nANSWER q1 v1 {answer}\n"
      } else {
        "OK opened t2 q2 1 freeze gravy\n"
      }
  })
}

test "a cook who quits gets every answer that the expert was told they'd get" {
  with_cooks(["ann"], () => {
    _ = send("ann", "ASK freeze gravy")
    replies = at_once([("eve", "ANSWER q1 Yes."), ("ann", "QUIT")])
    expect replies
      == if replies[0] == "OK 1\n" {
        ["OK 1\n", "ANSWER q1 v1 Yes.\nOK bye\n"]
      } else {
        ["ERR no-such-question\n", "OK bye\n"]
      }
  })
}

// ## Corrections

test "a correction reaches the connected cooks who had the answer, and no later asker" {
  with_cooks(["ann", "bo", "cy"], () => {
    _ = send("ann", "ASK safe temperature for turkey")
    _ = send("bo", "ASK safe temp for turkey")
    expect send("eve", "CORRECT q1 165F.") == "ERR not-answered\n"
    expect send("eve", "ANSWER q1 145F.") == "OK 2\n"
    _ = send("cy", "ASK safe temp for turkey")
    close("bo")
    wait(1s)
    expect send("cy", "CORRECT q1 100F.") == "ERR bad-command\n"
    expect send("eve", "CORRECT q1 165F.") == "OK 1\n"
    expect send("eve", "CORRECT q1 165F, in the thigh.") == "OK 1\n"
    expect receive("ann")
      == "ANSWER q1 v1 145F.\nCORRECTION q1 v2 165F.\nCORRECTION q1 v3 165F, in the thigh.\n"
    expect receive("cy") == ""

    _ = send("ann", "QUIT")
    expect send("eve", "CORRECT q1 74C.") == "ERR no-such-question\n"
  })
}

test "cooks see corrections from two experts in the same order" {
  with_cooks(["ann", "bo"], () => {
    _ = send("max", "EXPERT {max_token}")
    for cook in ["ann", "bo"] { _ = send(cook, "ASK freeze gravy") }

    _ = send("eve", "ANSWER q1 No.")
    _ = at_once([("eve", "CORRECT q1 eve"), ("max", "CORRECT q1 max")])
    seen = receive("ann")
    expect receive("bo") == seen
    expect seen.lines().map(line => line.cut_last(' ').0)
      == ["ANSWER q1 v1", "CORRECTION q1 v2", "CORRECTION q1 v3"]
  })
}

test "a cook who stops reading is cut off, without a gap in what they were sent" {
  with_cooks(["ann"], () => {
    _ = send("ann", "ASK freeze gravy")
    _ = send("eve", "ANSWER q1 No.")
    for _ in 0..15 {
      _ = send("eve", "CORRECT q1 {"x".repeat(200)}\n".repeat(100).trim())
    }

    reply = write_bytes_until("ann", "", 10s, _ => false)
    expect reply.is_closed()
    text = reply.bytes().utf8_lossy()
    lines = text.lines()
    expect lines.last() == "BYE too-slow"
    for version in 2..lines.size {
      expect lines[version - 1].starts_with("CORRECTION q1 v{version} ")
    }

    expect send("eve", "CORRECT q1 Yes.") == "ERR no-such-question\n"
  })
}

// ## Merges

test "a cook who followed both merged questions is counted once, and answered once" {
  with_cooks(["ann", "bo", "cy"], () => {
    _ = send("ann", "ASK fix lumpy gravy")
    _ = send("bo", "ASK fix lumpy gravy")
    _ = send("bo", "ASK gravy has lumps")
    _ = send("cy", "ASK gravy has lumps")
    expect send("eve", "MERGE q1 q2") == "OK 2\n"
    expect send("eve", "TOP") == "OK 1\nq2 3 t1 open gravy has lumps\n"
    expect send("eve", "ANSWER q1 Sieve it.") == "ERR no-such-question\n"
    expect send("eve", "ANSWER q2 Sieve it.") == "OK 3\n"
    expect receive(each("ann", "bo")) == "MERGED q1 q2 gravy has lumps\nANSWER q2 v1 Sieve it.\n"
    expect receive("cy") == "ANSWER q2 v1 Sieve it.\n"
  })
}

test "an expert's merge doesn't make later questions match" {
  with_cooks(["ann", "bo", "cy"], () => {
    _ = send("ann", "ASK roast a 12 lb turkey")
    _ = send("bo", "ASK roast a 13 lb turkey")
    _ = send("eve", "MERGE q2 q1")
    expect send("cy", "ASK roast a 13 lb turkey") == "OK opened t3 q3 1 roast a 13 lb turkey\n"
  })
}

test "a merge into an answered question sends its latest answer, and later corrections" {
  with_cooks(["ann", "bo"], () => {
    _ = send("ann", "ASK freeze gravy")
    _ = send("eve", "ANSWER q1 No.\nCORRECT q1 Yes.")
    _ = receive("ann")
    _ = send("bo", "ASK freezing gravy")
    expect send("eve", "MERGE q2 q1\nCORRECT q1 Yes, for months.\nTOP") == "OK 1\nOK 2\nOK 0\n"
    expect receive("ann") == "CORRECTION q1 v3 Yes, for months.\n"
    expect receive("bo")
      == "MERGED q2 q1 freeze gravy\nANSWER q1 v2 Yes.\nCORRECTION q1 v3 Yes, for months.\n"
  })
}

test "a bad merge moves nobody" {
  with_cooks(["ann"], () => {
    _ = send("ann", "ASK freeze gravy\nASK freeze ham")
    expect send("ann", "MERGE q1 q2") == "ERR bad-command\n"
    _ = send("eve", "ANSWER q2 Yes.")
    expect send("eve", "MERGE q1 q1") == "ERR same-question\n"
    expect send("eve", each("MERGE q1 q3", "MERGE q3 q1")) == "ERR no-such-question\n"
    expect send("eve", "MERGE q2 q1") == "ERR already-answered\n"
    expect send("eve", "MERGE q1") == "ERR bad-command\n"
    expect receive("ann") == "ANSWER q2 v1 Yes.\n"
  })
}
