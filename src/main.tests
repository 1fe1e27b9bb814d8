import codec
import net
import tasks
import server/scenarios {
  checkpoint, close, kill, power_loss, send_sigterm, set_disk_fault, start, wait, write_bytes,
  write_bytes_until,
}
import ./scenes/helpers {
  Ending, answered, at_once, end_server, eve_token, fridge, max_token, more_days, more_hours,
  more_hrs, receive, restart, send, teach_unthaw, thaw, unthaw, with_cooks, with_standing,
  with_two_waiting,
}

with scenarios

// ## Asking

test "a cook joins a matching question, or opens a new one" {
  with_cooks(["ann", "bo"], () => {
    expect send("ann", "ASK Can I freeze gravy?") == "OK opened t1 q1 1 Can I freeze gravy?\n"
    expect send("bo", "ask can i freeze GRAVY?\r") == "OK matched t2 q1 2 Can I freeze gravy?\n"
    expect send("bo", "ASK Can I freeze ham?") == "OK opened t3 q2 1 Can I freeze ham?\n"
  })
}

test "a cook who asks twice is counted once, and keeps their ticket" {
  with_cooks(["ann"], () => {
    expect send("ann", "ASK freeze gravy") == "OK opened t1 q1 1 freeze gravy\n"
    expect send("ann", "ASK   freeze gravy  ") == "OK opened t1 q1 1 freeze gravy\n"
    expect send("ann", "ASK Freeze gravy") == "OK matched t2 q1 1 freeze gravy\n"
  })
}

test "a cook who has gone isn't counted, and a question goes with its last cook" {
  with_cooks(["ann", "bo", "cy"], () => {
    _ = send("ann", "ASK freeze gravy")
    _ = send("bo", "ASK freeze gravy")
    close("ann")
    wait(1s)
    expect send("bo", "ASK freeze gravy") == "OK matched t2 q1 1 freeze gravy\n"
    expect send("bo", "QUIT") == "OK bye\n"
    expect send("cy", "ASK freeze gravy") == "OK opened t3 q2 1 freeze gravy\n"
  })
}

test "cooks who ask at once share one question" {
  with_cooks(["ann", "bo", "cy"], () => {
    gravy = "ASK freeze gravy"
    replies = at_once([("ann", gravy), ("bo", gravy), ("cy", gravy)])
    expect replies.sorted() == [
      "OK matched t2 q1 2 freeze gravy\n",
      "OK matched t3 q1 3 freeze gravy\n",
      "OK opened t1 q1 1 freeze gravy\n",
    ]
  })
}

test "a cook can wait for twenty things at a time" {
  with_cooks(["ann"], () => {
    for n in 1..=20 {
      expect send("ann", "ASK boil {n} eggs").starts_with("OK opened t{n} ")
    }

    expect send("ann", "ASK boil 21 eggs") == "ERR too-many\n"
    expect send("ann", "ASK boil 1 eggs") == "OK opened t1 q1 1 boil 1 eggs\n"
  })
}

test "each wording of one question counts toward a cook's twenty" {
  with_cooks(["ann"], () => {
    for n in 1..=20 {
      how = if n == 1 { "opened" } else { "matched" }
      expect send("ann", "ASK thaw turkey{"?".repeat(n)}") == "OK {how} t{n} q1 1 thaw turkey?\n"
    }

    expect send("ann", "ASK thaw turkey{"?".repeat(21)}") == "ERR too-many\n"
    expect send("ann", "ASK thaw turkey??") == "OK matched t2 q1 1 thaw turkey?\n"
  })
}

// ## Matching

// Each question is asked by a new cook, who has to be told that it opened or matched as given.
fn expect_places(asks: [(Str, Str)]) {
  for index, (text, place) in asks {
    expect send("cook {index}", "COOK") == "OK cook\n"
    reply = send("cook {index}", "ASK {text}")
    words = reply.words().list()
    expect "{words[1]} {words[3]}" == place
  }
}

test "the meat's temperature isn't the oven's" {
  with_cooks([], () => {
    expect_places([
      ("What temperature do I cook turkey at?", "opened q1"),
      ("At what temp should I cook my turkey?", "matched q1"),
      ("What temperature to cook turkey?", "matched q1"),
      ("What temperature do I cook turkey to?", "opened q2"),
      ("What temp should I cook my turkey to? Thanks", "matched q2"),
    ])
    expect send("eve", "TOP").lines() == [
      "OK 2",
      "q1 3 t1 open What temperature do I cook turkey at?",
      "q2 2 t4 open What temperature do I cook turkey to?",
    ]
  })
}

test "a temperature to reach is one question, wherever its to is" {
  with_cooks([], () => expect_places([
    ("At what temperature should I reheat ham?", "opened q1"),
    ("To what temperature should I reheat ham?", "opened q2"),
    ("Reheat ham to what temperature?", "matched q2"),
    ("Reheat ham at what temperature?", "matched q1"),
  ]))
}

test "what to roast in, on and at are three questions" {
  with_cooks([], () => expect_places([
    ("What do I roast a turkey in?", "opened q1"),
    ("What do I roast a turkey on?", "opened q2"),
    ("What do I roast a turkey at?", "opened q3"),
    ("What should I roast my turkey in, please?", "matched q1"),
  ]))
}

test "how long I can isn't how long I should" {
  with_cooks([], () => expect_places([
    ("How long should I chill dough?", "opened q1"),
    ("How long do I refrigerate dough?", "matched q1"),
    ("How long can I refrigerate dough?", "opened q2"),
    ("How long can you chill dough?", "matched q2"),
    ("How long is it ok to chill dough?", "matched q2"),
    ("How do I thaw a turkey?", "opened q3"),
    ("How can I thaw my turkey?", "matched q3"),
  ]))
}

test "how much time I can is how long I can" {
  with_cooks([], () => expect_places([
    ("How long can I chill dough?", "opened q1"),
    ("How much time can I chill dough?", "matched q1"),
    ("How much time should I chill dough?", "opened q2"),
    ("For how much time is it ok to chill dough?", "matched q1"),
  ]))
}

fn expect_apart(first: Str, second: Str) {
  with_cooks([], () => expect_places([(first, "opened q1"), (second, "opened q2")]))
}

fn expect_match(first: Str, second: Str) {
  with_cooks([], () => expect_places([(first, "opened q1"), (second, "matched q1")]))
}

test "whether I may leave something undone isn't whether I should do it" {
  (first, second) = each(
    ("Shouldn't I refrigerate pumpkin pie?", "Is it OK not to refrigerate pumpkin pie?"),
    ("Don't you cook the ham?", "Is it OK to not cook the ham?"),
    ("Can I not thaw the turkey?", "Shouldn't I thaw the turkey?"),
    ("Can I not thaw the turkey?", "Is it OK not to thaw the turkey?"),
  )
  expect_apart(first, second)
}

test "the ways to ask whether I may leave something undone match" {
  (first, second) = each(
    ("Is it OK not to thaw the turkey?", "Is it okay to not defrost my turkey?"),
    ("Can I not thaw the turkey?", "Can we not thaw the turkey?"),
  )
  expect_match(first, second)
}

test "how many days I can isn't how many days I should" {
  with_cooks([], () => expect_places([
    ("How many days can I brine a turkey?", "opened q1"),
    ("How many days should I brine a turkey?", "opened q2"),
    ("How many days is it OK to brine a turkey?", "matched q1"),
    ("How many days to brine a turkey?", "matched q2"),
    ("How many hours can I leave turkey out?", "opened q3"),
    ("How many hours should I leave turkey out?", "opened q4"),
  ]))
}

test "A2 milk isn't 2 milk" { expect_apart("Can I use A2 milk?", "Can I use 2 milk?") }

test "the same words in another order don't match if their quantity may measure something else" {
  (first, second) = each(
    ("How much uncooked rice to make 3 cups?", "How much does 3 cups of uncooked rice make?"),
    ("How much rice to make 3 cups cooked?", "How much cooked rice does 3 cups make?"),
    ("How much pasta to make 2 lb?", "How much does 2 lb of pasta make?"),
    ("Is cooked chicken safe for 20 minutes?", "Is chicken cooked 20 minutes safe?"),
    ("Is cooked chicken safe at 140F?", "Is chicken cooked 140F safe?"),
    ("Is it safe to freeze leftover turkey 5 days?", "Is 5-day leftover turkey safe to freeze?"),
  )
  expect_apart(first, second)
}

test "a question with a quantity can still be reworded" {
  (first, second) = each(
    ("Is cooked chicken safe for 20 minutes?", "Hi, is my cooked chicken safe for twenty mins?"),
    ("How long do I cook 2 cups of rice?", "Cooking time for 2 cups of rice"),
    ("How long do I roast a 12 lb turkey?", "My turkey is 12 lbs. How long to roast?"),
  )
  expect_match(first, second)
}

// ## The board

test "experts see the most cooks first, and then the oldest ticket" {
  with_cooks(["ann", "bo", "cy"], () => {
    expect send("eve", "TOP") == "OK 0\n"
    _ = send("ann", "ASK thaw ham")
    _ = send("ann", "ASK roast a 12 lb turkey")
    _ = send("bo", "ASK roast a 14 lb turkey")
    _ = send("cy", "ASK Roasting a fourteen-pound turkey?")
    _ = send("cy", "ASK defrost ham")
    _ = send("cy", "ASK thawing ham")
    expect send("eve", "TOP")
      == "OK 3\nq1 2 t1 open thaw ham\nq3 2 t3 open roast a 14 lb turkey\nq2 1 t2 open roast a 12 lb turkey\n"

    close("ann")
    close("bo")
    wait(1s)
    expect send("eve", "TOP") == "OK 2\nq3 1 t4 open roast a 14 lb turkey\nq1 1 t5 open thaw ham\n"
    expect send("eve", "TOP 1") == "OK 1\nq3 1 t4 open roast a 14 lb turkey\n"
    expect send("eve", "TOP {each("0", "1001", "x")}") == "ERR bad-command\n"
  })
}

test "a watching expert is sent the board when it changes, and only then" {
  with_cooks(["ann", "bo"], () => {
    expect send("eve", "WATCH 1") == "OK watching\nBOARD 0\n"
    _ = send("ann", "ASK thaw ham")
    wait(2s)
    expect receive("eve") == "BOARD 1\nq1 1 t1 open thaw ham\n"

    _ = send("bo", "ASK carve duck")
    wait(2s)
    expect receive("eve") == ""

    close("ann")
    wait(2s)
    expect receive("eve") == "BOARD 1\nq2 1 t2 open carve duck\n"

    expect send("eve", "UNWATCH") == "OK unwatched\n"
    close("bo")
    wait(2s)
    expect receive("eve") == ""
  })
}

test "an expert can see the cooks' own words, and find an answer to correct" {
  with_cooks(["ann", "bo", "cy"], () => {
    _ = send("ann", "ASK Can I freeze gravy?\nASK thaw ham\nASK carve duck")
    for cook in ["bo", "cy"] { _ = send(cook, "ASK freezing gravy") }

    expect send("eve", "SHOW q2") == "OK 2\nquestion thaw ham\nasked 1 thaw ham\n"
    expect send("eve", "SHOW q4") == "ERR no-such-question\n"

    _ = send("eve", "ANSWER q1 No.\nCORRECT q1 Yes.\nANSWER q3 Thinly.")
    expect send("eve", "ANSWERED") == "OK 2\nq3 1 v1 carve duck\nq1 3 v2 Can I freeze gravy?\n"
    expect send("eve", "ANSWERED 1") == "OK 1\nq3 1 v1 carve duck\n"
    expect send("eve", "SHOW q1").lines() == [
      "OK 4",
      "question Can I freeze gravy?",
      "answer v2 Yes.",
      "asked 2 freezing gravy",
      "asked 1 Can I freeze gravy?",
    ]
  })
}

test "only an expert's token opens an expert's commands" {
  with_cooks(["ann"], () => {
    expect send("ann", each("TOP", "EXPERT {eve_token}")) == "ERR bad-command\n"

    reply = write_bytes("bo", "EXPERT {each("", "eve", "eve-0123456789abcdeF")}\nTOP\n", 1s)
    expect reply.bytes() == "ERR bad-token\n"
    expect reply.is_closed()
  })
}

// Only a public address has its tries counted, and a scene's clients are all local. So the address
// is faked, once the listener has accepted the connection.
fn sign_in_from(network: u32, connection: Str, token: Str) -> Text {
  _ = write_bytes(connection, "EXPERT ", 1ms)
  Net.peer_key.answer_next(net.PeerKey { network, subnet: network, is_public: true })
  reply = write_bytes(connection, "{token}\nTOP\n", 1s)
  expect reply.is_closed() == reply.bytes().starts_with("ERR")
  reply.bytes().utf8_lossy()
}

test "an address that keeps guessing has to wait, and doesn't lock an expert out" {
  with_cooks([], () => {
    for n in 0..30 {
      expect sign_in_from(1, "guess {n}", "guess") == "ERR bad-token\n"
    }

    expect sign_in_from(1, "too many", "guess") == "ERR try-later\n"
    expect sign_in_from(2, "elsewhere", "guess") == "ERR bad-token\n"
    expect sign_in_from(1, "max", max_token) == "OK expert max\nOK 0\n"
    wait(3s)
    expect sign_in_from(1, "later", "guess") == "ERR bad-token\n"
  })
}

test "an expert's token is never logged, and a near miss tells no more than any other" {
  with_cooks(["ann"], () => {
    since = checkpoint()
    expect send("max", "EXPERT {max_token}") == "OK expert max\n"
    expect send("max", "EXPERT {max_token}") == "ERR bad-command\n"
    expect send("ann", "EXPERT {max_token}") == "ERR bad-command\n"
    expect send("bo", "EXPERT {max_token}0") == "ERR bad-token\n"
    expect send("cy", "EXPRET {max_token}") == "ERR bad-command\n"
    expect send("max", "QUIT") == "OK bye\n"
    send_sigterm()
    expect since.places_reached(max_token) == []
  })
}

// ## Answers

test "an answer goes once to each cook who asked, and to nobody else" {
  with_cooks(["ann", "bo", "cy"], () => {
    _ = send("ann", "ASK Can I freeze gravy?")
    _ = send("bo", "ASK freezing gravy")
    _ = send("bo", "ASK is it ok to freeze gravy")
    _ = send("cy", "ASK Can I not freeze gravy?")
    expect send("eve", "ANSWER q1 Yes, for four months.") == "OK 2\n"
    expect receive("ann") == "ANSWER q1 v1 Yes, for four months.\n"
    expect receive("bo") == "ANSWER q1 v1 Yes, for four months.\n"
    expect receive("cy") == ""
    expect send("eve", "TOP") == "OK 1\nq2 1 t4 open Can I not freeze gravy?\n"
  })
}

test "a cook with two tickets for a question is counted once, and told once" {
  with_cooks(["ann"], () => {
    expect send("ann", "ASK How do I thaw a turkey?\nASK How to defrost turkey").lines()
      == ["OK opened t1 q1 1 How do I thaw a turkey?", "OK matched t2 q1 1 How do I thaw a turkey?"]
    expect send("eve", "SHOW q1").lines() == [
      "OK 3",
      "question How do I thaw a turkey?",
      "asked 1 How do I thaw a turkey?",
      "asked 1 How to defrost turkey",
    ]
    expect send("eve", "ANSWER q1 In the fridge.") == "OK 1\n"
    expect receive("ann") == "ANSWER q1 v1 In the fridge.\n"
    expect send("eve", "CORRECT q1 A day per 4 lb.") == "OK 1\n"
    expect receive("ann") == "CORRECTION q1 v2 A day per 4 lb.\n"
  })
}

test "an answered question is closed, and asking it again opens a new one" {
  with_cooks(["ann", "bo"], () => {
    _ = send("ann", "ASK freeze gravy")
    _ = send("eve", "ANSWER q1 Yes.")
    expect send("eve", "ANSWER q1 No.") == "ERR already-answered\n"
    expect send("bo", "ASK freeze gravy") == "OK opened t2 q2 1 freeze gravy\n"
    expect send("ann", "ASK freeze gravy") == "ANSWER q1 v1 Yes.\nOK matched t3 q2 2 freeze gravy\n"
  })
}

test "a bad answer isn't sent" {
  with_cooks(["ann", "bo"], () => {
    _ = send("ann", "ASK freeze gravy")
    expect send("bo", "ANSWER q1 No.") == "ERR bad-command\n"
    expect send("eve", "ANSWER q2 No.") == "ERR no-such-question\n"
    expect send("eve", each("ANSWER q1", "ANSWER q1  ", "ANSWER t1 No.")) == "ERR bad-command\n"
    expect send("eve", "ANSWER q1 {"x".repeat(2001)}") == "ERR too-long\n"
    expect receive("ann") == ""
  })
}

test "an answer reaches a cook who is halfway through typing" {
  with_cooks(["ann"], () => {
    _ = send("ann", "ASK freeze gravy")
    _ = write_bytes("ann", "ASK thaw", 1s)
    _ = send("eve", "ANSWER q1 Yes.")
    expect receive("ann") == "ANSWER q1 v1 Yes.\n"
    expect send("ann", " ham") == "OK opened t2 q2 1 thaw ham\n"
  })
}

test "an answer reaches a cook who is halfway through a line that's too long" {
  with_cooks(["ann"], () => {
    _ = send("ann", "ASK freeze gravy")
    _ = write_bytes("ann", "ASK {"x".repeat(3000)}", 1s)
    expect send("eve", "ANSWER q1 Yes.") == "OK 1\n"
    expect receive("ann") == "ANSWER q1 v1 Yes.\n"
  })
}

// The sizes are on both sides of the longest line, and of its multiples.
test "whatever a client is halfway through, they get their news, and then one reply" {
  size = each(1, 500, 2099, 2100, 2101, 2102, 4200, 4201, 4202, 100_000)
  (before, after) = each(("", "\n"), ("", "\r\n"), ("\r", "\n"), ("", "QUIT\n"))
  with_cooks(["ann"], () => {
    _ = send("ann", "ASK freeze gravy")
    expect send("max", "EXPERT {max_token}\nWATCH").ends_with("open freeze gravy\n")
    for client in ["ann", "max"] {
      expect write_bytes(client, "x".repeat(size) + before, 1s).bytes() == ""
    }

    _ = send("eve", "ANSWER q1 No.\nCORRECT q1 Yes.")
    wait(2s)
    expect receive("ann") == "ANSWER q1 v1 No.\nCORRECTION q1 v2 Yes.\n"
    expect receive("max") == "BOARD 0\n"

    reason = if size + after.trim().size > 2100 { "too-long" } else { "bad-command" }
    for client in ["ann", "max"] {
      expect send(client, "{after}QUIT") == "ERR {reason}\nOK bye\n"
    }
  })
}

test "when two experts answer as a cook asks, one answer wins, and the cook isn't lost" {
  with_cooks(["ann", "bo"], () => {
    _ = send("max", "EXPERT {max_token}")
    _ = send("ann", "ASK freeze gravy")
    replies =
      at_once([("eve", "ANSWER q1 Yes."), ("max", "ANSWER q1 No."), ("bo", "ASK freeze gravy")])
    (winner, answer) = if replies[0].starts_with("OK") { (0, "Yes.") } else { (1, "No.") }
    expect replies[1 - winner] == "ERR already-answered\n"
    expect receive("ann") == "ANSWER q1 v1 {answer}\n"

    expect replies[2] + receive("bo")
      == if replies[winner] == "OK 2\n" {
        "OK matched t2 q1 2 freeze gravy\nANSWER q1 v1 {answer}\n"
      } else {
        "OK opened t2 q2 1 freeze gravy\n"
      }
  })
}

test "a cook who quits gets every answer that the expert was told they'd get" {
  with_cooks(["ann"], () => {
    _ = send("ann", "ASK freeze gravy")
    replies = at_once([("eve", "ANSWER q1 Yes."), ("ann", "QUIT")])
    expect replies
      == if replies[0] == "OK 1\n" {
        ["OK 1\n", "ANSWER q1 v1 Yes.\nOK bye\n"]
      } else {
        ["ERR no-such-question\n", "OK bye\n"]
      }
  })
}

// ## Corrections

test "a correction reaches the connected cooks who had the answer, and no later asker" {
  with_cooks(["ann", "bo", "cy"], () => {
    _ = send("ann", "ASK safe temperature for turkey")
    _ = send("bo", "ASK safe temp for turkey")
    expect send("eve", "CORRECT q1 165F.") == "ERR not-answered\n"
    expect send("eve", "ANSWER q1 145F.") == "OK 2\n"
    _ = send("cy", "ASK safe temp for turkey")
    close("bo")
    wait(1s)
    expect send("cy", "CORRECT q1 100F.") == "ERR bad-command\n"
    expect send("eve", "CORRECT q1 165F.") == "OK 1\n"
    expect send("eve", "CORRECT q1 165F, in the thigh.") == "OK 1\n"
    expect receive("ann")
      == "ANSWER q1 v1 145F.\nCORRECTION q1 v2 165F.\nCORRECTION q1 v3 165F, in the thigh.\n"
    expect receive("cy") == ""

    _ = send("ann", "QUIT")
    expect send("eve", "CORRECT q1 74C.") == "ERR no-such-question\n"
  })
}

test "cooks see corrections from two experts in the same order" {
  with_cooks(["ann", "bo"], () => {
    _ = send("max", "EXPERT {max_token}")
    for cook in ["ann", "bo"] { _ = send(cook, "ASK freeze gravy") }

    _ = send("eve", "ANSWER q1 No.")
    _ = at_once([("eve", "CORRECT q1 eve"), ("max", "CORRECT q1 max")])
    seen = receive("ann")
    expect receive("bo") == seen
    expect seen.lines().map(line => line.cut_last(' ').0)
      == ["ANSWER q1 v1", "CORRECTION q1 v2", "CORRECTION q1 v3"]
  })
}

test "a cook who stops reading is cut off, without a gap in what they were sent" {
  with_cooks(["ann"], () => {
    _ = send("ann", "ASK freeze gravy")
    _ = send("eve", "ANSWER q1 No.")
    for _ in 0..15 {
      _ = send("eve", "CORRECT q1 {"x".repeat(200)}\n".repeat(100).trim())
    }

    reply = write_bytes_until("ann", "", 10s, _ => false)
    expect reply.is_closed()
    text = reply.bytes().utf8_lossy()
    lines = text.lines()
    expect lines.last() == "BYE too-slow"
    for version in 2..lines.size {
      expect lines[version - 1].starts_with("CORRECTION q1 v{version} ")
    }

    expect send("eve", "CORRECT q1 Yes.") == "ERR no-such-question\n"
  })
}

// ## Merges

test "a cook who followed both merged questions is counted once, and answered once" {
  with_cooks(["ann", "bo", "cy"], () => {
    _ = send("ann", "ASK fix lumpy gravy")
    _ = send("bo", "ASK fix lumpy gravy")
    _ = send("bo", "ASK gravy has lumps")
    _ = send("cy", "ASK gravy has lumps")
    expect send("eve", "MERGE q1 q2") == "OK 2\n"
    expect send("eve", "TOP") == "OK 1\nq2 3 t1 open gravy has lumps\n"
    expect send("eve", "ANSWER q1 Sieve it.") == "ERR no-such-question\n"
    expect send("eve", "ANSWER q2 Sieve it.") == "OK 3\n"
    expect receive(each("ann", "bo")) == "MERGED q1 q2 gravy has lumps\nANSWER q2 v1 Sieve it.\n"
    expect receive("cy") == "ANSWER q2 v1 Sieve it.\n"
  })
}

test "an expert's merge doesn't make later questions match" {
  with_cooks(["ann", "bo", "cy"], () => {
    _ = send("ann", "ASK roast a 12 lb turkey")
    _ = send("bo", "ASK roast a 13 lb turkey")
    _ = send("eve", "MERGE q2 q1")
    expect send("cy", "ASK roast a 13 lb turkey") == "OK opened t3 q3 1 roast a 13 lb turkey\n"
  })
}

test "a merge into an answered question sends its latest answer, and later corrections" {
  with_cooks(["ann", "bo"], () => {
    _ = send("ann", "ASK freeze gravy")
    _ = send("eve", "ANSWER q1 No.\nCORRECT q1 Yes.")
    _ = receive("ann")
    _ = send("bo", "ASK freezing gravy")
    expect send("eve", "MERGE q2 q1\nCORRECT q1 Yes, for months.\nTOP") == "OK 1\nOK 2\nOK 0\n"
    expect receive("ann") == "CORRECTION q1 v3 Yes, for months.\n"
    expect receive("bo")
      == "MERGED q2 q1 freeze gravy\nANSWER q1 v2 Yes.\nCORRECTION q1 v3 Yes, for months.\n"
  })
}

test "a bad merge moves nobody" {
  with_cooks(["ann"], () => {
    _ = send("ann", "ASK freeze gravy\nASK freeze ham")
    expect send("ann", "MERGE q1 q2") == "ERR bad-command\n"
    _ = send("eve", "ANSWER q2 Yes.")
    expect send("eve", "MERGE q1 q1") == "ERR same-question\n"
    expect send("eve", each("MERGE q1 q3", "MERGE q3 q1")) == "ERR no-such-question\n"
    expect send("eve", "MERGE q2 q1") == "ERR already-answered\n"
    expect send("eve", "MERGE q1") == "ERR bad-command\n"
    expect receive("ann") == "ANSWER q2 v1 Yes.\n"
  })
}

// ## Rejections

test "a cook who rejects a match goes ahead of those who asked later, in their own words" {
  with_cooks(["ann", "bo", "cy"], () => {
    _ = send("ann", "ASK Can I wash a turkey?")
    _ = send("bo", "ASK Should I rinse the turkey?")
    _ = send("cy", "ASK thaw ham")
    expect send("bo", "REJECT t2") == "OK opened t2 q3 1 Should I rinse the turkey?\n"
    expect send("eve", "TOP").lines() == [
      "OK 3",
      "q1 1 t1 open Can I wash a turkey?",
      "q3 1 t2 apart Should I rinse the turkey?",
      "q2 1 t3 open thaw ham",
    ]

    // Asking again, in any words, doesn't undo it, and later cooks still join the first question.
    expect send("bo", "ASK Should I rinse the turkey?")
      == "OK opened t2 q3 1 Should I rinse the turkey?\n"
    expect send("bo", "ASK wash turkey") == "OK opened t4 q4 1 wash turkey\n"
    expect send("cy", "ASK wash turkey") == "OK matched t5 q1 2 Can I wash a turkey?\n"
    expect send("eve", "ANSWER q1 You can.") == "OK 2\n"
    expect receive("bo") == ""
  })
}

test "a cook can reject a match with their own question" {
  (whole, pieces) = ("How long do I roast a 3 lb chicken?", "How long do I roast 3 lb of chicken?")
  with_cooks(["ann"], () => {
    expect send("ann", "ASK {whole}") == "OK opened t1 q1 1 {whole}\n"
    expect send("ann", "ASK {pieces}") == "OK matched t2 q1 1 {whole}\n"
    expect send("ann", "REJECT t2") == "OK opened t2 q2 1 {pieces}\n"
    expect send("ann", "ASK {whole}") == "OK opened t1 q1 1 {whole}\n"
    expect send("ann", "ASK {pieces}") == "OK opened t2 q2 1 {pieces}\n"
    expect send("eve", "TOP") == "OK 2\nq1 1 t1 open {whole}\nq2 1 t2 apart {pieces}\n"
  })
}

test "a cook who asks again after their own answer isn't put back with what they rejected" {
  with_cooks(["ann", "bo"], () => {
    _ = send("ann", "ASK wash turkey")
    _ = send("bo", "ASK rinse turkey\nREJECT t2")
    _ = send("eve", "ANSWER q2 No.")
    expect send("bo", "ASK rinse turkey") == "ANSWER q2 v1 No.\nOK opened t3 q3 1 rinse turkey\n"

    // A later question with that meaning isn't the one that they rejected.
    _ = send("eve", "ANSWER q1 No.\nANSWER q3 Still no.")
    _ = send("ann", "ASK wash turkey")
    expect send("bo", "ASK rinse turkey").ends_with("\nOK matched t5 q4 2 wash turkey\n")
  })
}

test "rejecting a merge doesn't put a cook back with a question that they rejected before" {
  with_cooks(["ann", "bo"], () => {
    _ = send("bo", "ASK rinse turkey\nASK thaw ham")
    _ = send("eve", "ANSWER q2 Slowly.\nMERGE q1 q2")
    _ = send("ann", "ASK wash turkey")
    expect send("bo", "ASK rinse turkey").ends_with("\nOK matched t4 q3 2 wash turkey\n")
    expect send("bo", "REJECT t4") == "OK opened t4 q4 1 rinse turkey\n"
    expect send("bo", "REJECT t1") == "OK opened t1 q5 1 rinse turkey\n"
  })
}

test "cooks who reject an expert's merge get back together" {
  with_cooks(["ann", "bo", "cy"], () => {
    _ = send("ann", "ASK roast a duck")
    _ = send("bo", "ASK roasting duck")
    _ = send("cy", "ASK roast a goose")
    _ = send("eve", "MERGE q1 q2")
    expect send("bo", "REJECT t2")
      == "MERGED q1 q2 roast a goose\nOK opened t2 q3 1 roasting duck\n"
    expect send("ann", "REJECT t1")
      == "MERGED q1 q2 roast a goose\nOK matched t1 q3 2 roasting duck\n"
    expect send("eve", "TOP") == "OK 2\nq3 2 t1 open roasting duck\nq2 1 t3 open roast a goose\n"
  })
}

test "a cook who rejects one of two merged asks still waits for the other" {
  with_cooks(["ann"], () => {
    _ = send("ann", "ASK roast a duck\nASK roast a goose")
    _ = send("eve", "MERGE q1 q2")
    _ = send("ann", "REJECT t1")
    expect send("eve", "TOP") == "OK 2\nq3 1 t1 open roast a duck\nq2 1 t2 open roast a goose\n"
  })
}

test "a cook can reject a match after its answer, and still gets the corrections" {
  with_cooks(["ann", "bo"], () => {
    _ = send("ann", "ASK wash turkey")
    _ = send("bo", "ASK rinse turkey")
    _ = send("eve", "ANSWER q1 Yes.")
    _ = send("ann", "QUIT")
    expect send("bo", "REJECT t2") == "ANSWER q1 v1 Yes.\nOK opened t2 q2 1 rinse turkey\n"
    expect send("eve", "CORRECT q1 No, it spreads germs.") == "OK 1\n"
    expect receive("bo") == "CORRECTION q1 v2 No, it spreads germs.\n"
  })
}

test "a cook who is waiting on twenty can still reject, and then has one more to wait for" {
  with_cooks(["ann", "bob"], () => {
    _ = send("ann", "ASK freeze gravy")
    _ = send("bob", "ASK freezing gravy")
    expect send("eve", "ANSWER q1 Yes.") == "OK 2\n"
    _ = receive("bob")
    for n in 1..=20 {
      expect send("bob", "ASK boil {n} eggs") == "OK opened t{n + 2} q{n + 1} 1 boil {n} eggs\n"
    }

    expect send("bob", "REJECT t2") == "OK opened t2 q22 1 freezing gravy\n"
    _ = send("eve", "ANSWER q2 Briefly.")
    expect send("bob", "ASK thaw ham") == "ANSWER q2 v1 Briefly.\nERR too-many\n"
    _ = send("eve", "ANSWER q3 Briefly.")
    expect send("bob", "ASK thaw ham") == "ANSWER q3 v1 Briefly.\nOK opened t23 q23 1 thaw ham\n"
  })
}

test "a cook can reject only their own matches" {
  with_cooks(["ann", "bo"], () => {
    _ = send("ann", "ASK wash turkey")
    _ = send("bo", "ASK rinse turkey")
    expect send("ann", "REJECT t1") == "ERR not-a-match\n"
    expect send("ann", each("REJECT t2", "REJECT t3")) == "ERR no-such-ticket\n"
    expect send("bo", each("REJECT", "REJECT q1")) == "ERR bad-command\n"
    expect send("eve", "TOP") == "OK 1\nq1 2 t1 open wash turkey\n"
  })
}

test "a rejection that races a merge and an answer always leaves the cook waiting" {
  with_cooks(["ann", "bo"], () => {
    _ = send("max", "EXPERT {max_token}")
    _ = send("ann", "ASK wash turkey\nASK wash duck")
    _ = send("bo", "ASK rinse turkey")
    replies = at_once([("eve", "MERGE q1 q2"), ("max", "ANSWER q2 No."), ("bo", "REJECT t3")])
    expect replies[2].ends_with("OK opened t3 q3 1 rinse turkey\n")
    expect send("eve", "TOP").starts_with("OK 1\nq3 1 t3 ")
  })
}

// ## Standing questions

test "a standing question outlasts its cooks, and can be shown, corrected and merged into" {
  with_standing(["bob"], () => {
    expect send("eve", "KEEP q1\nCORRECT q1 Slowly.") == "OK kept\nOK 0\n"
    expect send("eve", "SHOW q1") == "OK 2\nquestion {thaw}\nanswer v2 Slowly.\n"
    _ = send("bob", "ASK thaw ham")
    expect send("eve", "MERGE q2 q1") == "OK 1\n"
    expect receive("bob") == "MERGED q2 q1 {thaw}\nANSWER q1 v2 Slowly.\n"
  })
}

test "the list of kept questions is the list of answered ones, without the others" {
  with_standing(["bob"], () => {
    _ = send("bob", "ASK thaw ham\nASK thaw duck")
    _ = send("eve", "ANSWER q2 Slowly.\nANSWER q3 Slowly.\nKEEP q2")
    expect send("eve", "ANSWERED") == "OK 3\nq3 1 v1 thaw duck\nq2 1 v1 thaw ham\nq1 0 v1 {thaw}\n"
    expect send("eve", "KEPT") == "OK 2\nq2 1 v1 thaw ham\nq1 0 v1 {thaw}\n"
    expect send("eve", "KEPT 1") == "OK 1\nq2 1 v1 thaw ham\n"
    expect send("eve", "KEPT {each("0", "1001", "x")}") == "ERR bad-command\n"
  })
}

test "a question can't be kept if it's apart, or reads the same as one that's standing" {
  with_cooks(["ann", "bob"], () => {
    _ = send("ann", "ASK wash turkey")
    _ = send("bob", "ASK rinse turkey\nREJECT t2")
    expect send("eve", "KEEP q2") == "ERR not-answered\n"
    _ = send("eve", "ANSWER q1 No.\nANSWER q2 No.")
    _ = send("ann", "ASK washing turkey")
    expect send("eve", "ANSWER q3 No.\nKEEP q1") == "OK 1\nOK kept\n"
    expect send("eve", "KEEP q2\nKEEP q3\nKEEP q4")
      == "ERR apart\nERR conflict\nERR no-such-question\n"
    expect send("eve", "KEPT") == "OK 1\nq1 1 v1 wash turkey\n"
    expect send("eve", "DROP q1\nKEEP q3") == "OK dropped\nOK kept\n"
  })
}

test "a dropped question that nobody follows is forgotten at once" {
  with_standing(["bob"], () => {
    _ = send("bob", "ASK thaw ham")
    expect send("eve", "DROP q2") == "ERR not-standing\n"
    expect send("eve", "DROP q1") == "OK dropped\n"
    expect send("eve", each("SHOW q1", "DROP q1", "KEEP q1")) == "ERR no-such-question\n"
  })
}

test "only an expert can change or list what's standing" {
  with_standing(["bob"], () => {
    expect send("bob", each("KEEP q1", "TEACH q2 q1", "DROP q1", "KEPT")) == "ERR bad-command\n"
    expect send("eve", each("KEEP", "TEACH q1", "DROP t1", "DROP q1 q1")) == "ERR bad-command\n"
    expect send("eve", "KEPT") == "OK 1\nq1 0 v1 {thaw}\n"
  })
}

test "a later cook gets the corrected answer, and no expert has to act" {
  with_standing(["bob"], () => {
    expect send("eve", "CORRECT q1 A day per 4 lb.") == "OK 0\n"
    expect send("bob", "ASK How to defrost turkey") == answered(2, 1, "v2 A day per 4 lb.")
    expect send("eve", "TOP") == "OK 0\n"
    expect send("eve", "KEPT") == "OK 1\nq1 1 v2 {thaw}\n"
    expect send("bob", "ASK How do I thaw a ham?") == "OK opened t3 q2 1 How do I thaw a ham?\n"
  })
}

test "a cook who is waiting stays there when a question that reads the same is kept" {
  with_cooks(["ann", "bob"], () => {
    _ = send("ann", "ASK {thaw}")
    _ = send("eve", "ANSWER q1 In the fridge.")
    _ = send("bob", "ASK {thaw}")
    expect send("eve", "KEEP q1") == "OK kept\n"
    expect send("bob", "ASK {thaw}") == "OK opened t2 q2 1 {thaw}\n"
    expect send("bob", "ASK How to defrost turkey") == answered(3, 2)
    expect send("eve", "TOP") == "OK 1\nq2 1 t2 open {thaw}\n"
  })
}

test "a cook who rejects a standing answer isn't given it again, and others still are" {
  with_standing(["bob", "cat"], () => {
    expect send("bob", "ASK How to defrost turkey") == answered(2, 1)
    expect send("bob", "REJECT t2") == "OK opened t2 q2 1 How to defrost turkey\n"
    expect send("eve", "TOP") == "OK 1\nq2 1 t2 apart How to defrost turkey\n"
    expect send("bob", "ASK Best way to thaw a turkey")
      == "OK opened t3 q3 1 Best way to thaw a turkey\n"
    expect send("cat", "ASK Best way to thaw a turkey") == answered(4, 2)
    expect send("eve", "CORRECT q1 A day per 4 lb.") == "OK 2\n"
    for cook in ["bob", "cat"] { expect receive(cook) == "CORRECTION q1 v2 A day per 4 lb.\n" }

    _ = send("eve", "ANSWER q2 In water.\nANSWER q3 In water.")
    expect send("eve", "KEEP q2\nKEEP q3") == "ERR apart\nERR conflict\n"
  })
}

test "a rejection from before a question was kept counts, even one of a merge" {
  with_cooks(["ann", "bob"], () => {
    _ = send("ann", "ASK {thaw}")
    _ = send("bob", "ASK {each("How to defrost turkey", "thaw ham")}")
    _ = send("eve", "MERGE q2 q1")
    _ = send("bob", "REJECT t2")
    expect send("eve", "ANSWER q1 In the fridge.\nKEEP q1\nDROP q1\nKEEP q1")
      == "OK 1\nOK kept\nOK dropped\nOK kept\n"
    expect send("bob", "ASK {thaw}").starts_with("OK opened t3 ")
  })
}

test "a rejection leads to an open question, even if a standing one reads the same" {
  with_standing(["bob"], () => {
    _ = send("bob", "ASK thaw ham\nASK carve ham")
    _ = send("eve", "MERGE q2 q3\nANSWER q3 Thinly.")
    _ = send("cat", "COOK\nASK thaw ham")
    expect send("eve", "ANSWER q4 Slowly.\nKEEP q4") == "OK 1\nOK kept\n"
    expect send("bob", "REJECT t2").ends_with("\nOK opened t2 q5 1 thaw ham\n")
  })
}

test "a cook can have a hundred standing answers besides their twenty tickets" {
  with_standing(["bob"], () => {
    for n in 1..=20 {
      expect send("bob", "ASK roast {n} hams").starts_with("OK opened ")
    }

    for n in 1..=100 {
      expect send("bob", "ASK How to defrost turkey") == answered(21 + n, 1)
    }

    expect send("bob", "ASK How to defrost turkey") == "ERR too-many\n"
    expect send("eve", "CORRECT q1 A day per 4 lb.") == "OK 1\n"
    expect receive("bob") == "CORRECTION q1 v2 A day per 4 lb.\n"
  })
}

test "the hundred are counted for each connection, and a rejection doesn't give one back" {
  with_standing(["bob", "cat"], () => {
    _ = send("cat", "ASK thaw ham")
    _ = send("eve", "ANSWER q2 Slowly.\nKEEP q2")
    _ = send("bob", "ASK {thaw}\n".repeat(100).trim())
    expect send("bob", "REJECT t3") == "OK opened t3 q3 1 {thaw}\n"
    expect send("bob", "ASK thaw ham") == "ERR too-many\n"
    expect send("bob", "ASK thaw duck") == "OK opened t103 q4 1 thaw duck\n"
    expect send("cat", "ASK {thaw}") == "ANSWER q2 v1 Slowly.\n" + answered(104, 2)
  })
}

test "a merge sends its answer even to a cook who has had it" {
  with_standing(["bob"], () => {
    _ = send("bob", "ASK {thaw}\nASK thaw ham")
    expect send("eve", "MERGE q2 q1") == "OK 1\n"
    expect receive("bob") == "MERGED q2 q1 {thaw}\nANSWER q1 v1 In the fridge.\n"
  })
}

// ## Teaching

test "a taught wording answers later cooks, and is shown last" {
  with_standing(["bob", "cat"], () => {
    teach_unthaw()
    _ = send("bob", "ASK de-ice a turkey")
    expect send("eve", "TEACH q3 q1") == "OK 1\n"
    expect send("eve", "SHOW q1").lines() == [
      "OK 7",
      "question {thaw}",
      "answer v1 In the fridge.",
      "asked 1 Hi, how do I unthaw a turkey?",
      "asked 1 de-ice a turkey",
      "asked 1 {unthaw}",
      "taught {unthaw}",
      "taught de-ice a turkey",
    ]
  })
}

test "a plain merge teaches nothing" {
  with_standing(["bob", "cat"], () => {
    _ = send("bob", "ASK {unthaw}")
    expect send("eve", "MERGE q2 q1") == "OK 1\n"
    expect send("cat", "ASK Hi, how do I unthaw a turkey?")
      == "OK opened t3 q3 1 Hi, how do I unthaw a turkey?\n"
  })
}

test "a question isn't taught a wording that reads the same as one that it has" {
  with_standing(["bob", "cat"], () => {
    teach_unthaw()
    _ = send("bob", "REJECT t2\nASK How to defrost turkey")
    expect send("eve", "TEACH q3 q1\nTEACH q4 q1\nTOP") == "OK 1\nOK 1\nOK 0\n"
    expect send("eve", "SHOW q1").lines().filter(line => line.starts_with("taught"))
      == ["taught {unthaw}"]
  })
}

test "a wording with another ingredient, quantity or negation can't be taught" {
  with_standing(["bob"], () => {
    for text in ["thaw a ham", "thaw a 12 lb turkey", "not thaw a turkey"] {
      _ = send("bob", "ASK How do I {text}?")
    }

    expect send("eve", "TEACH {each("q2", "q3", "q4")} q1") == "ERR differs\n"
    expect send("eve", "TEACH q2 q3") == "ERR not-standing\n"
    expect send("eve", "TOP").starts_with("OK 3\n")
    expect receive("bob") == ""
  })
}

test "a wording can be taught if only its other words differ" {
  (turkey, butter) = ("How long do I cook a 12 lb turkey?", "Can I use butter instead of oil?")
  (first, taught, reply) = each(
    (turkey, "How long will a twelve-pound turkey take?", "OK 1\n"),
    (turkey, "How long will a 14 lb turkey take?", "ERR differs\n"),
    (butter, "Is oil ok in place of butter?", "ERR differs\n"),
  )
  with_cooks(["bob"], () => {
    _ = send("bob", "ASK {first}\nASK {taught}")
    expect send("eve", "ANSWER q1 So.\nKEEP q1\nTEACH q2 q1") == "OK 1\nOK kept\n{reply}"
  })
}

// Ann's wording is kept, and eve tries to teach it bob's, which cat then asks too.
fn expect_lesson(kept: Str, taught: Str, is_accepted: Bool) {
  with_cooks(["ann", "bob", "cat"], () => {
    _ = send("ann", "ASK {kept}")
    expect send("bob", "ASK {taught}") == "OK opened t2 q2 1 {taught}\n"
    expect send("eve", "KEEP q1 Yes.") == "OK kept 1\n"
    replies = [send("eve", "TEACH q2 q1"), send("cat", "ASK {taught}")]
    if is_accepted {
      expect replies == ["OK 1\n", "OK answered t3 q1 3 {kept}\nANSWER q1 v1 Yes.\n"]
    } else {
      expect replies == ["ERR differs\n", "OK matched t3 q2 2 {taught}\n"]
    }
  })
}

test "the same number with another unit can't be taught" {
  roast = "How long do I roast"
  (kept, taught) = each(
    (more_hours, more_days),
    ("{roast} a 5,5 kg turkey?", "{roast} a 5,5 lb turkey?"),
    ("Is 1 heaped tsp of salt enough for gravy?", "Is 1 heaped cup of salt enough for gravy?"),
    ("Is a third cup of salt enough?", "Is a third teaspoon of salt enough?"),
    ("{roast} turkey at 200 deg. C?", "{roast} turkey at 200 deg. F?"),
    ("{roast} turkey at 200ºC?", "{roast} turkey at 200ºF?"),
    ("{roast} turkey at 200℃?", "{roast} turkey at 200℉?"),
  )
  expect_lesson(kept, taught, is_accepted: false)
}

test "a wording can be taught with the same unit, or with one that's no number's" {
  (kept, taught) = each(
    (more_hours, more_hrs),
    ("How long do I roast a 12 lb turkey?", "How many hours for a 12 lb turkey?"),
    ("How much turkey for 12 people?", "For 12 people, how many pounds of turkey?"),
  )
  expect_lesson(kept, taught, is_accepted: true)
}

test "an a before one word and a unit is a quantity, so it doesn't match the" {
  sit_out = "How long can ham sit out"
  expect_lesson("{sit_out} on a hot day?", "{sit_out} on the hot day?", is_accepted: false)
}

test "a filler before not, or a point after a unit, keeps apart wordings that can be taught" {
  (kept, taught) = each(
    ("How long can I not baste a turkey?", "How long is it OK not to baste a turkey?"),
    ("How long do I roast a 12 lb turkey?", "How long do I roast a 12 lb. turkey?"),
  )
  expect_lesson(kept, taught, is_accepted: true)
}

test "an ingredient with 's after it is that ingredient" {
  apostrophe = each("'", "’")
  (kept, taught, is_accepted) = each(
    ("My turkey's still frozen, what now?", "My chicken's still frozen, what now?", false),
    ("How do I cook a turkey's giblets?", "How do I cook a duck's giblets?", false),
    ("How do I thaw a turkey?", "My turkey's frozen, how do I thaw it?", true),
  )
  expect_lesson(kept.replace("'", apostrophe), taught.replace("'", apostrophe), is_accepted)
}

test "a merge's refusals come first, and then not-standing, apart, differs and conflict" {
  with_standing(["bob", "cat"], () => {
    _ = send("bob", "ASK thaw ham\nASK roast turkey")
    _ = send("cat", "ASK defrost ham\nREJECT t4")
    _ = send("eve", "ANSWER q2 Slowly.\nANSWER q3 Slowly.")
    _ = send("bob", "ASK thaw ham\nASK roast turkey")
    expect send("eve", each("TEACH q9 q1", "TEACH q5 q9")) == "ERR no-such-question\n"
    expect send("eve", "TEACH q2 q2\nTEACH q2 q3") == "ERR same-question\nERR already-answered\n"
    expect send("eve", "TEACH q4 q3") == "ERR not-standing\n"
    expect send("eve", "KEEP q2\nKEEP q3") == "OK kept\nOK kept\n"
    expect send("eve", "TEACH q4 q1\nTEACH q5 q1\nTEACH q6 q1")
      == "ERR apart\nERR differs\nERR conflict\n"
    expect send("eve", "TOP").starts_with("OK 3\n")
  })
}

test "a question can't be kept if it reads the same as a taught wording" {
  with_standing(["bob", "cat"], () => {
    teach_unthaw()
    _ = send("bob", "REJECT t2")
    expect send("eve", "ANSWER q3 In water.\nKEEP q3") == "OK 1\nERR conflict\n"
  })
}

test "cooks who reject a taught wording get back together, and are corrected after a drop" {
  with_standing(["bob", "cat", "dee"], () => {
    teach_unthaw()
    expect send("cat", "REJECT t3") == "OK opened t3 q3 1 Hi, how do I unthaw a turkey?\n"
    expect send("bob", "REJECT t2") == "OK matched t2 q3 2 Hi, how do I unthaw a turkey?\n"
    expect send("eve", "DROP q1\nDROP q1\nKEPT") == "OK dropped\nERR not-standing\nOK 0\n"
    expect send("dee", "ASK {thaw}") == "OK opened t4 q4 1 {thaw}\n"
    expect send("eve", "CORRECT q1 A day per 4 lb.") == "OK 2\n"
    for cook in ["bob", "cat"] {
      expect send(cook, "QUIT") == "CORRECTION q1 v2 A day per 4 lb.\nOK bye\n"
    }

    expect send("eve", "SHOW q1") == "ERR no-such-question\n"
  })
}

test "a rejection doesn't follow a question that's taught to another" {
  with_standing(["cat", "bob"], () => {
    expect send("cat", "ASK {unthaw}") == "OK opened t2 q2 1 {unthaw}\n"
    expect send("bob", "ASK How do I unthaw my turkey?") == "OK matched t3 q2 2 {unthaw}\n"
    expect send("bob", "REJECT t3") == "OK opened t3 q3 1 How do I unthaw my turkey?\n"
    expect send("eve", "TEACH q2 q1") == "OK 1\n"
    expect send("bob", "ASK {unthaw}") == answered(4, 2)
    expect send("bob", "REJECT t4") == "OK opened t4 q4 1 {unthaw}\n"
  })
}

test "a question that's dropped and kept again has lost its taught wordings" {
  with_standing(["bob", "cat"], () => {
    teach_unthaw()
    expect send("eve", "DROP q1\nKEEP q1") == "OK dropped\nOK kept\n"
    expect not send("eve", "SHOW q1").contains("taught")
    expect send("cat", "ASK {unthaw}") == "OK opened t4 q3 1 {unthaw}\n"
  })
}

// ## Answering and keeping at once

// Eve answers and keeps q1, its cooks leave, and then it answers cat.
fn keep_for_cat() {
  expect send("eve", "KEEP q1 In the fridge.") == "OK kept 2\n"
  for cook in ["ann", "bob"] {
    expect receive(cook) == fridge
    close(cook)
  }

  wait(1s)
  expect send("eve", "TOP") == "OK 0\n"
  expect send("eve", "KEPT") == "OK 1\nq1 0 v1 {thaw}\n"
  expect send("cat", "ASK Best way to thaw a turkey") == answered(3, 1)
}

test "an answer that's given with KEEP outlasts its cooks" {
  with_two_waiting(["cat"], keep_for_cat)
}

test "a question that's answered with KEEP can be corrected, taught and dropped" {
  with_two_waiting(["cat", "dee"], () => {
    keep_for_cat()
    expect send("eve", "CORRECT q1 A day per 4 lb.") == "OK 1\n"
    expect receive("cat") == "CORRECTION q1 v2 A day per 4 lb.\n"
    expect send("dee", "ASK {unthaw}") == "OK opened t4 q2 1 {unthaw}\n"
    expect send("eve", "TEACH q2 q1") == "OK 1\n"
    expect send("eve", "DROP q1\nKEPT") == "OK dropped\nOK 0\n"
  })
}

test "KEEP doesn't replace an answer, whether or not it's standing" {
  with_two_waiting([], () => {
    expect send("eve", "ANSWER q1 In the fridge.") == "OK 2\n"
    expect send("eve", "KEEP q1 In cold water.\nKEPT") == "ERR already-answered\nOK 0\n"
    expect send("eve", "KEEP q1\nKEEP q1 In cold water.") == "OK kept\nERR already-answered\n"
    expect send("eve", "SHOW q1").lines().has("answer v1 In the fridge.")
    expect receive("ann") == fridge
  })
}

test "whatever follows the question in KEEP is its answer, even another question's number" {
  with_standing(["bob"], () => {
    _ = send("bob", "ASK {unthaw}")
    expect send("eve", "KEEP q2 q1") == "OK kept 1\n"
    expect receive("bob") == "ANSWER q2 v1 q1\n"
  })
}

test "a bad KEEP with a text leaves the question open" {
  with_two_waiting([], () => {
    expect send("eve", "KEEP q9 In the fridge.") == "ERR no-such-question\n"
    for spaces in ["", "   ", " \t"] {
      expect send("eve", "KEEP q1{spaces}") == "ERR not-answered\n"
    }

    expect send("eve", "KEEP q1 {"x".repeat(2001)}") == "ERR too-long\n"
    expect send("eve", "KEEP q1 Eat it\rraw.") == "ERR bad-text\n"
    expect send("eve", "KEEP t1 In the fridge.") == "ERR bad-command\n"
    expect send("ann", "KEEP q1 In the fridge.") == "ERR bad-command\n"
    expect send("eve", "TOP") == "OK 1\nq1 2 t1 open {thaw}\n"

    longest = "x".repeat(2000)
    expect send("eve", each("KEEP q1 {longest}", "keep  q1\t {longest} ")) == "OK kept 2\n"
    expect receive("bob") == "ANSWER q1 v1 {longest}\n"
  })
}

test "a question that's apart can't be answered with KEEP" {
  with_two_waiting([], () => {
    expect send("bob", "REJECT t2") == "OK opened t2 q2 1 How to defrost turkey\n"
    expect send("eve", "KEEP q2 In cold water.") == "ERR apart\n"
    expect send("eve", "KEEP q1 In the fridge.") == "OK kept 1\n"
    expect receive("ann") == fridge
    expect receive("bob") == ""

    // Now it would conflict too, and then it has an answer as well.
    expect send("eve", "KEEP q2 In cold water.") == "ERR apart\n"
    expect send("eve", "ANSWER q2 In water.\nKEEP q2 In water.") == "OK 1\nERR already-answered\n"
  })
}

test "a question that reads the same as a standing one is left open by KEEP" {
  with_cooks(["ann"], () => {
    _ = send("ann", "ASK {thaw}")
    _ = send("eve", "ANSWER q1 In the fridge.")
    _ = send("ann", "ASK {thaw}")
    expect send("eve", "KEEP q1\nKEEP q2 In cold water.") == "OK kept\nERR conflict\n"
    expect receive("ann") == ""
    expect send("eve", "TOP\nKEPT") == "OK 1\nq2 1 t2 open {thaw}\nOK 1\nq1 1 v1 {thaw}\n"
    expect send("eve", "DROP q1\nKEEP q2 In cold water.") == "OK dropped\nOK kept 1\n"
  })
}

// ## Restarts
// A scene's DATA is "data", unless it's set.

test "a standing question survives a stop or a crash, and so does its drop" {
  ending = each(Ending.all)
  with_standing(["bob", "cat"], () => {
    teach_unthaw()
    expect send("eve", "CORRECT q1 A day per 4 lb.") == "OK 2\n"
    end_server(ending)
    restart(["dee"])
    expect send("eve", "KEPT") == "OK 1\nq1 0 v2 {thaw}\n"
    expect send("eve", "SHOW q1").ends_with("\nanswer v2 A day per 4 lb.\ntaught {unthaw}\n")
    expect send("dee", "ASK {unthaw}") == answered(1, 1, "v2 A day per 4 lb.")
    expect send("dee", "ASK How do I thaw a ham?") == "OK opened t2 q2 1 How do I thaw a ham?\n"
    expect send("eve", "CORRECT q1 Slowly.") == "OK 1\n"
    expect receive("dee") == "CORRECTION q1 v3 Slowly.\n"

    expect send("eve", "DROP q1\nCORRECT q1 Quickly.") == "OK dropped\nOK 1\n"
    end_server(ending)
    restart()
    expect send("eve", "KEPT\nANSWERED\nTOP") == "OK 0\nOK 0\nOK 0\n"
  })
}

test "without DATA, nothing is saved" {
  with_cooks([], () => {
    send_sigterm()
    start(["DATA="])
    restart(["ann"])
    _ = send("ann", "ASK {thaw}")
    expect send("eve", "ANSWER q1 In the fridge.\nKEEP q1") == "OK 1\nOK kept\n"
    restart()
    expect send("eve", "KEPT") == "OK 0\n"
    expect scenarios.count_files_containing("In the fridge.") == 0
  })
}

test "data that can't be read stops the server from starting, with a message" {
  with_standing([], () => {
    kill()
    scenarios.write_file("data/q1.standing", "In the oven.")
    ended = scenarios.run_command("--listen 127.0.0.1:8090")
    expect ended.exit_code == 1 and ended.stdout == ""
    expect ended.stderr.contains("q1.standing") and ended.stderr.contains("is damaged")
  })
}

// The q1.standing of a server that accepted both `more_days` and `more_hrs` for `more_hours`.
const loosely_taught = """
  549a06df85b766766b5f9de6e8b3f762582743616e2049206c6561766520746865207475726b6579206f75742032206d
  6f726520646179733f58244973207475726b6579206f6b2073697474696e67206f75742032206d6f7265206872733f01
  445965732e01582843616e2049206c6561766520746865207475726b6579206f75742032206d6f726520686f7572733f
  """

// Runs `scenario` with that file in the folder, and the server down.
fn with_loosely_taught(scenario: fn()) {
  with_cooks([], () => {
    kill()
    file = codec.from_hex(loosely_taught.replace("\n", "")) else panic("it's hex")
    scenarios.write_file("data/q1.standing", file)
    scenario()
  })
}

test "a wording that was taught before it would have been refused leads to no answer" {
  with_loosely_taught(() => {
    since = checkpoint()
    restart(["ann", "bob"])
    expect send("eve", "SHOW q1")
      == "OK 3\nquestion {more_hours}\nanswer v1 Yes.\ntaught {more_hrs}\n"
    expect since.was_logged(more_days) and not since.was_logged(more_hrs)
    expect send("ann", "ASK {more_days}") == "OK opened t1 q2 1 {more_days}\n"
    expect send("bob", "ASK {more_hrs}") == "OK answered t2 q1 1 {more_hours}\nANSWER q1 v1 Yes.\n"
  })
}

test "a wording that's left out is logged at each start, until its question is next saved" {
  with_loosely_taught(() => {
    for _ in 0..2 {
      start_up = checkpoint()
      restart()
      expect start_up.was_logged(more_days)
    }

    expect send("eve", "CORRECT q1 No.") == "OK 0\n"
    since = checkpoint()
    restart()
    expect not since.was_logged(more_days)
    expect send("eve", "SHOW q1")
      == "OK 3\nquestion {more_hours}\nanswer v2 No.\ntaught {more_hrs}\n"
  })
}

test "a second server can't use the same folder" {
  with_standing([], () => {
    ended = scenarios.run_command("--listen 127.0.0.1:8099")
    expect ended.exit_code == 1 and ended.stdout == ""
  })
}

test "a change that isn't saved isn't made, and cooks are still served" {
  change = each(Change.all)
  with_changes_due(() => {
    _ = send("cat", "COOK")
    set_disk_fault(:error)
    expect send("eve", change.command) == "ERR not-saved\n"
    expect receive("bob") == ""
    expect send("eve", "KEPT\nTOP") == "OK 1\nq1 1 v1 {thaw}\nOK 1\nq2 1 t2 open {unthaw}\n"
    expect send("cat", "ASK {thaw}") == answered(5, 2)
    expect send("cat", "ASK {unthaw}\nASK carve duck").starts_with("OK matched t6 q2 2 ")
    expect send("eve", "ANSWER q4 Thinly.\nCORRECT q4 Thickly.") == "OK 1\nOK 1\n"

    _ = send("cat", "QUIT")
    set_disk_fault(:ok)
    expect send("eve", change.command) == change.reply
  })
}

// Leaves q1 standing, q2 open with a wording for it, and q3 answered, all followed by bob.
fn with_changes_due(scenario: fn()) {
  with_standing(["bob"], () => {
    _ = send("bob", "ASK {unthaw}\nASK thaw ham\nASK {thaw}")
    _ = send("eve", "ANSWER q3 Slowly.")
    _ = receive("bob")
    scenario()
  })
}

// All that's saved of each standing question, newest first.
fn standing_lines() -> List<Text> {
  listing = send("eve", "KEPT")
  listing.lines()[1..].flat_map(row => {
    shown = send("eve", "SHOW {row.cut(' ').0}")
    shown.lines()[1..].filter(line => not line.starts_with("asked")).map(line => Text(line))
  })
}

const unchanged: List<Text> = ["question {thaw}", "answer v1 In the fridge."]

table Change      | command: Str         | reply: Str {
  keep            | "KEEP q3"            | "OK kept\n"
  answer_and_keep | "KEEP q2 In water."  | "OK kept 1\n"
  teach           | "TEACH q2 q1"        | "OK 1\n"
  correct         | "CORRECT q1 Slowly." | "OK 1\n"
  drop            | "DROP q1"            | "OK dropped\n"
}

fn lines_after(change: Change) -> List<Text> {
  match change {
    :keep => ["question thaw ham", "answer v1 Slowly.", unchanged[0], unchanged[1]]
    :answer_and_keep => ["question {unthaw}", "answer v1 In water.", unchanged[0], unchanged[1]]
    :teach => unchanged + ["taught {unthaw}"]
    :correct => [unchanged[0], "answer v2 Slowly."]
    :drop => []
  }
}

test "a save that fails once its file has changed is undone, by the next one or soon anyway" {
  change = each(Change.all)
  with_changes_due(() => {
    _ = send("bob", "ASK carve duck")

    // A save syncs its file and then the folder, and a drop only has the folder.
    set_disk_fault(:error_after(if change is :drop { 0 } else { 1 }))
    expect send("eve", change.command) == "ERR not-saved\n"
    set_disk_fault(:ok)
    if each(true, false) {
      expect send("eve", "ANSWER q4 Thinly.\nKEEP q4\nDROP q4") == "OK 1\nOK kept\nOK dropped\n"
    } else {
      wait(2s)
    }

    end_server(each(Ending.all))
    restart()
    expect standing_lines() == unchanged
  })
}

test "keeping a question again saves it, if a failed drop may have removed it" {
  with_standing([], () => {
    set_disk_fault(:error)
    expect send("eve", "DROP q1\nKEEP q1").lines() == ["ERR not-saved", "ERR not-saved"]
    set_disk_fault(:ok)
    expect send("eve", "KEEP q1") == "OK kept\n"
    kill()
    restart()
    expect standing_lines() == unchanged
  })
}

test "a full disk doesn't stop a drop, even after a save has failed" {
  with_changes_due(() => {
    expect send("eve", "KEEP q3") == "OK kept\n"
    set_disk_fault(:full)
    expect send("eve", "CORRECT q1 Slowly.\nDROP q3") == "ERR not-saved\nOK dropped\n"
  })
}

test "whatever fails, a change is whole or absent, and it's there if anyone heard of it" {
  change = each(Change.all)
  with_changes_due(() => {
    (reply, news) =
      simulate(() => tasks.all(() => send("eve", change.command), () => receive("bob")))
    power_loss()
    restart()
    found = standing_lines()
    is_heard = ["ANSWER", "MERGED", "CORRECTION"].any(word => news.starts_with(word))
    if reply == change.reply or is_heard {
      expect found == lines_after(change)
    } else {
      expect found == unchanged or found == lines_after(change)
    }
  })
}

// ## Acting during a save

fn expect_same_after_restart() {
  before = standing_lines()
  power_loss()
  restart()
  expect standing_lines() == before
}

test "a cook who asks as two experts correct gets every version from their first, in order" {
  with_standing(["bob"], () => {
    _ = send("max", "EXPERT {max_token}")
    replies = at_once([("eve", "CORRECT q1 eve"), ("max", "CORRECT q1 max"), ("bob", "ASK {thaw}")])
    seen = replies[2] + receive("bob")
    corrections = replies[..2].count(reply => reply == "OK 1\n")
    due: List<Text> = ["CORRECTION q1 v2", "CORRECTION q1 v3"]
    expect seen.lines()[1..].map(line => line.words().list().first_items(3).join(" "))
      == ["ANSWER q1 v{3 - corrections}"] + due.last_items(corrections)
    expect seen.ends_with(standing_lines()[1].trim_prefix("answer") + "\n")
    expect_same_after_restart()
  })
}

test "when two experts keep questions that read the same, one gets a conflict" {
  with_cooks(["ann"], () => {
    _ = send("max", "EXPERT {max_token}")
    for id in ["q1", "q2"] {
      _ = send("ann", "ASK {thaw}")
      _ = send("eve", "ANSWER {id} Slowly.")
    }

    expect at_once([("eve", "KEEP q1"), ("max", "KEEP q2")]).sorted()
      == ["ERR conflict\n", "OK kept\n"]
    expect_same_after_restart()
  })
}

test "a question that's corrected as it's kept is saved with the correction" {
  with_changes_due(() => {
    _ = send("max", "EXPERT {max_token}")
    expect at_once([("eve", "KEEP q3"), ("max", "CORRECT q3 Quickly.")]) == ["OK kept\n", "OK 1\n"]
    expect standing_lines().has("answer v2 Quickly.")
    expect_same_after_restart()
  })
}

test "a question is either taught or dealt with by another expert, and never both" {
  rival = each("ANSWER q2 In water.", "MERGE q2 q3")
  with_changes_due(() => {
    _ = send("max", "EXPERT {max_token}")
    replies = at_once([("eve", "TEACH q2 q1"), ("max", rival)])
    is_taught = replies[0] == "OK 1\n"
    expect replies.count(reply => reply.starts_with("OK")) == 1
    expect standing_lines() == if is_taught { lines_after(:teach) } else { unchanged }
    expect_same_after_restart()
  })
}

test "a drop that races a change to its question is never undone by it" {
  change = each(Change.teach, Change.correct)
  with_changes_due(() => {
    _ = send("max", "EXPERT {max_token}")
    expect at_once([("eve", change.command), ("max", "DROP q1")])[1] == "OK dropped\n"
    expect standing_lines() == []
    expect_same_after_restart()
  })
}

test "a question whose last cook leaves as it's kept or taught is saved just if that's accepted" {
  change = each(Change.keep, Change.teach)
  with_changes_due(() => {
    reply = at_once([("eve", change.command), ("bob", "QUIT")])[0]
    is_refused = reply == "ERR no-such-question\n"
    expect is_refused or reply == change.reply or (change is :teach and reply == "OK 0\n")
    expect standing_lines() == if is_refused { unchanged } else { lines_after(change) }
    expect_same_after_restart()
  })
}

test "when two experts answer with KEEP or otherwise, the cook gets just the one that wins" {
  rival = each("ANSWER q2 Slowly.", "KEEP q2 Slowly.", "MERGE q2 q3", "TEACH q2 q1")
  with_changes_due(() => {
    _ = send("max", "EXPERT {max_token}")
    replies = at_once([("eve", "KEEP q2 In water."), ("max", rival)])
    news = receive("bob")
    expect news.count("ANSWER") == 1
    if replies[0] == "OK kept 1\n" {
      expect replies[1] == "ERR already-answered\n" and news == "ANSWER q2 v1 In water.\n"
      expect standing_lines() == lines_after(:answer_and_keep)
    } else {
      expect replies[1].starts_with("OK ") and not news.contains("In water.")
      expect not standing_lines().has("answer v1 In water.")
    }

    expect_same_after_restart()
  })
}

test "a KEEP with a text that races another for the same meaning answers nobody if it loses" {
  with_changes_due(() => {
    _ = send("max", "EXPERT {max_token}")
    expect send("bob", "ASK thaw ham") == "OK opened t5 q4 1 thaw ham\n"
    replies = at_once([("eve", "KEEP q4 Quickly."), ("max", "KEEP q3")])
    if replies[0] == "OK kept 1\n" {
      expect replies[1] == "ERR conflict\n" and receive("bob") == "ANSWER q4 v1 Quickly.\n"
    } else {
      expect replies == ["ERR conflict\n", "OK kept\n"] and receive("bob") == ""
    }

    expect_same_after_restart()
  })
}

test "a cook who asks as a question is answered with KEEP gets the answer once" {
  with_two_waiting(["cat"], () => {
    replies = at_once([("eve", "KEEP q1 In the fridge."), ("cat", "ASK {thaw}")])
    expect [replies[0], replies[1] + receive("cat")]
      == if replies[1].starts_with("OK matched") {
        ["OK kept 3\n", "OK matched t3 q1 3 {thaw}\n{fridge}"]
      } else {
        ["OK kept 2\n", answered(3, 3)]
      }
  })
}

test "an answer with KEEP waits for its save, and goes to the cooks who are there by then" {
  with_two_waiting(["cat", "dee"], () => {
    _ = send("max", "EXPERT {max_token}")
    set_disk_fault(:stalled("data"))
    expect send("eve", "TOP\nKEEP q1 In the fridge.") == "OK 1\nq1 2 t1 open {thaw}\n"
    expect send("cat", "ASK {thaw}") == "OK matched t3 q1 3 {thaw}\n"
    expect send("dee", "ASK {thaw}") == "OK matched t4 q1 4 {thaw}\n"
    expect send("ann", "QUIT") == "OK bye\n"
    expect send("bob", "REJECT t2") == "OK opened t2 q2 1 How to defrost turkey\n"
    expect send("max", "CORRECT q1 Slowly.") == ""

    set_disk_fault(:ok)
    expect receive("eve") == "OK kept 2\n" and receive("max") == "OK 2\n"
    for cook in ["cat", "dee"] { expect receive(cook) == "{fridge}CORRECTION q1 v2 Slowly.\n" }

    expect receive("bob") == ""
    expect_same_after_restart()
  })
}

test "an answer with KEEP stands even if all of its cooks leave during the save" {
  with_two_waiting(["cat", "dee"], () => {
    set_disk_fault(:stalled("data"))
    expect send("eve", "KEEP q1 In the fridge.") == ""
    for cook in ["ann", "bob"] { expect send(cook, "QUIT") == "OK bye\n" }

    expect send("cat", "ASK {thaw}") == "OK opened t3 q2 1 {thaw}\n"

    set_disk_fault(:ok)
    expect receive("eve") == "OK kept 0\n"
    expect send("eve", "TOP\nKEPT") == "OK 1\nq2 1 t3 open {thaw}\nOK 1\nq1 0 v1 {thaw}\n"
    expect send("dee", "ASK {thaw}") == answered(4, 1)
    expect_same_after_restart()
  })
}

test "a save that hangs holds up no cook, and no answer to another question" {
  with_changes_due(() => {
    _ = send("max", "EXPERT {max_token}")
    set_disk_fault(:stalled("data"))
    expect send("eve", "TOP 1\nCORRECT q1 Slowly.") == "OK 1\nq2 1 t2 open {unthaw}\n"
    expect send("bob", "ASK {thaw}") == answered(5, 1)
    expect send("max", "ANSWER q2 In water.") == "OK 1\n"
    set_disk_fault(:ok)
    expect receive("eve") == "OK 1\n"
    expect receive("bob") == "ANSWER q2 v1 In water.\nCORRECTION q1 v2 Slowly.\n"
  })
}

// ## Connections

test "a bad greeting closes the connection" {
  with_cooks([], () => {
    reply = write_bytes("ann", "ASK freeze gravy\nCOOK\n", 1s)
    expect reply.bytes() == "ERR bad-command\n"
    expect reply.is_closed()
  })
}

test "a greeting that's too long is refused with a reason" {
  with_cooks([], () => expect send("ann", "EXPERT {"x".repeat(3000)}") == "ERR too-long\n")
}

test "every first line is either accepted or told why it isn't" {
  start = each("", "COOK", "EXPERT ", "EXPERT {max_token}", "ASK ")
  bytes: List<u8> = [' ', 'x', 0, 255]
  padding = List.filled(each(0, 1, 2090, 2101, 100_000), each(bytes))
  with_cooks([], () => {
    reply = write_bytes("ann", concat([start, padding, "\n"]), 1s)
    expect reply.bytes().count(byte => byte == '\n') == 1
    expect reply.bytes().starts_with(if reply.is_closed() { "ERR " } else { "OK " })
  })
}

test "a mistake or a long silence doesn't cost a cook their place" {
  with_cooks(["ann"], () => {
    _ = send("ann", "ASK freeze gravy")
    expect send("ann", "AKS freeze ham") == "ERR bad-command\n"
    expect send("ann", "ASK") == "ERR no-question\n"
    expect send("ann", "ASK ham\rANSWER q1 1 eat it raw") == "ERR bad-text\n"
    expect write_bytes("ann", concat(["ASK ", [255], "\n"]), 1s).bytes() == "ERR bad-text\n"
    expect send("ann", "ASK {"x".repeat(each(501, 10_000))}") == "ERR too-long\n"
    wait(5m)
    expect send("ann", "ASK freeze gravy") == "OK opened t1 q1 1 freeze gravy\n"
  })
}

test "a cook who stalls in the middle of a line is dropped after a minute, and isn't counted" {
  with_cooks(["ann", "bo"], () => {
    for cook in ["ann", "bo"] { _ = send(cook, "ASK freeze gravy") }

    _ = write_bytes("ann", each("ASK thaw", "x".repeat(2102), "x".repeat(4200)), 1s)
    wait(50s)
    expect send("eve", "TOP") == "OK 1\nq1 2 t1 open freeze gravy\n"
    wait(15s)
    expect send("eve", "TOP") == "OK 1\nq1 1 t2 open freeze gravy\n"
    expect write_bytes("ann", "", 1s).is_closed()
  })
}

test "a line is the same wherever it's cut, even if news goes out between its pieces" {
  (size, ending) = (each(2100, 2101), each("\n", "\r\n"))
  line = "{"ASK thaw ham".pad_start(size)}{ending}"
  cut = each(1, 2099, line.size - 2, line.size - 1)
  with_cooks(["ann"], () => {
    _ = write_bytes("ann", "ASK freeze gravy\n{line[..cut]}", 1s)
    expect send("eve", "ANSWER q1 No.") == "OK 1\n"
    reply = if size == 2100 { "OK opened t2 q2 1 thaw ham\n" } else { "ERR too-long\n" }
    expect write_bytes("ann", line[cut..], 1s).bytes().utf8_lossy() == "ANSWER q1 v1 No.\n{reply}"
    wait(10m)
    expect send("ann", "QUIT") == "OK bye\n"
  })
}

test "a cook who stalls in a line that came with an earlier one is dropped after a minute" {
  with_cooks(["ann"], () => {
    _ = write_bytes("ann", "ASK freeze gravy\n{each("ASK", "x".repeat(3000))}", 1s)
    wait(55s)
    expect send("eve", "TOP") == "OK 1\nq1 1 t1 open freeze gravy\n"
    wait(10s)
    expect send("eve", "TOP") == "OK 0\n"
  })
}

test "a cook who reads nothing holds up nobody, and is dropped after a minute" {
  with_cooks(["ann", "bo"], () => {
    for cook in ["ann", "bo"] { _ = send(cook, "ASK freeze gravy") }

    _ = send("eve", "ANSWER q1 No.")
    _ = receive("bo")
    text = "x".repeat(2000)
    for version in 2..=50 {
      expect send("eve", "CORRECT q1 {text}") == "OK 2\n"
      expect receive("bo") == "CORRECTION q1 v{version} {text}\n"
    }

    wait(70s)
    expect send("eve", "CORRECT q1 Yes.") == "OK 1\n"
  })
}

test "a shutdown tells waiting cooks, and doesn't wait for them" {
  with_cooks(["ann"], () => {
    _ = send("ann", "ASK freeze gravy")
    since = checkpoint()
    send_sigterm()
    expect since.exit_codes() == [0]
    expect checkpoint().at - since.at < 1000
    expect receive("ann") == "BYE shutting-down\n"
  })
}
