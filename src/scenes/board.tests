// What experts see, and who gets to be one.
import net
import server/scenarios { checkpoint, close, send_sigterm, wait, write_bytes }
import ./helpers { eve_token, max_token, receive, send, with_cooks }

with scenarios

test "experts see the most cooks first, and then the oldest ticket" {
  with_cooks(["ann", "bo", "cy"], () => {
    expect send("eve", "TOP") == "OK 0\n"
    _ = send("ann", "ASK thaw ham")
    _ = send("ann", "ASK roast a 12 lb turkey")
    _ = send("bo", "ASK roast a 14 lb turkey")
    _ = send("cy", "ASK Roasting a fourteen-pound turkey?")
    _ = send("cy", "ASK defrost ham")
    _ = send("cy", "ASK thawing ham")
    expect send("eve", "TOP")
      == "OK 3\nq1 2 t1 open thaw ham\nq3 2 t3 open roast a 14 lb turkey\nq2 1 t2 open roast a 12 lb turkey\n"

    close("ann")
    close("bo")
    wait(1s)
    expect send("eve", "TOP") == "OK 2\nq3 1 t4 open roast a 14 lb turkey\nq1 1 t5 open thaw ham\n"
    expect send("eve", "TOP 1") == "OK 1\nq3 1 t4 open roast a 14 lb turkey\n"
    expect send("eve", "TOP {each("0", "1001", "x")}") == "ERR bad-command\n"
  })
}

test "a watching expert is sent the board when it changes, and only then" {
  with_cooks(["ann", "bo"], () => {
    expect send("eve", "WATCH 1") == "OK watching\nBOARD 0\n"
    _ = send("ann", "ASK thaw ham")
    wait(2s)
    expect receive("eve") == "BOARD 1\nq1 1 t1 open thaw ham\n"

    _ = send("bo", "ASK carve duck")
    wait(2s)
    expect receive("eve") == ""

    close("ann")
    wait(2s)
    expect receive("eve") == "BOARD 1\nq2 1 t2 open carve duck\n"

    expect send("eve", "UNWATCH") == "OK unwatched\n"
    close("bo")
    wait(2s)
    expect receive("eve") == ""
  })
}

test "an expert can see the cooks' own words, and find an answer to correct" {
  with_cooks(["ann", "bo", "cy"], () => {
    _ = send("ann", "ASK Can I freeze gravy?\nASK thaw ham\nASK carve duck")
    for cook in ["bo", "cy"] { _ = send(cook, "ASK freezing gravy") }

    expect send("eve", "SHOW q2") == "OK 2\nquestion thaw ham\nasked 1 thaw ham\n"
    expect send("eve", "SHOW q4") == "ERR no-such-question\n"

    _ = send("eve", "ANSWER q1 No.\nCORRECT q1 Yes.\nANSWER q3 Thinly.")
    expect send("eve", "ANSWERED") == "OK 2\nq3 1 v1 carve duck\nq1 3 v2 Can I freeze gravy?\n"
    expect send("eve", "ANSWERED 1") == "OK 1\nq3 1 v1 carve duck\n"
    expect send("eve", "SHOW q1").lines() == [
      "OK 4",
      "question Can I freeze gravy?",
      "answer v2 Yes.",
      "asked 2 freezing gravy",
      "asked 1 Can I freeze gravy?",
    ]
  })
}

test "only an expert's token opens an expert's commands" {
  with_cooks(["ann"], () => {
    expect send("ann", each("TOP", "EXPERT {eve_token}")) == "ERR bad-command\n"

    reply = write_bytes("bo", "EXPERT {each("", "eve", "eve-0123456789abcdeF")}\nTOP\n", 1s)
    expect reply.bytes() == "ERR bad-token\n"
    expect reply.is_closed()
  })
}

// Only a public address has its tries counted, and a scene's clients are all local. So the address
// is faked, once the listener has accepted the connection.
fn sign_in_from(network: u32, connection: Str, token: Str) -> Text {
  _ = write_bytes(connection, "EXPERT ", 1ms)
  Net.peer_key.answer_next(net.PeerKey { network, subnet: network, is_public: true })
  reply = write_bytes(connection, "{token}\nTOP\n", 1s)
  expect reply.is_closed() == reply.bytes().starts_with("ERR")
  reply.bytes().utf8_lossy()
}

test "an address that keeps guessing has to wait, and doesn't lock an expert out" {
  with_cooks([], () => {
    for n in 0..30 {
      expect sign_in_from(1, "guess {n}", "guess") == "ERR bad-token\n"
    }

    expect sign_in_from(1, "too many", "guess") == "ERR try-later\n"
    expect sign_in_from(2, "elsewhere", "guess") == "ERR bad-token\n"
    expect sign_in_from(1, "max", max_token) == "OK expert max\nOK 0\n"
    wait(3s)
    expect sign_in_from(1, "later", "guess") == "ERR bad-token\n"
  })
}

test "an expert's token is never logged, and a near miss tells no more than any other" {
  with_cooks(["ann"], () => {
    since = checkpoint()
    expect send("max", "EXPERT {max_token}") == "OK expert max\n"
    expect send("max", "EXPERT {max_token}") == "ERR bad-command\n"
    expect send("ann", "EXPERT {max_token}") == "ERR bad-command\n"
    expect send("bo", "EXPERT {max_token}0") == "ERR bad-token\n"
    expect send("cy", "EXPRET {max_token}") == "ERR bad-command\n"
    expect send("max", "QUIT") == "OK bye\n"
    send_sigterm()
    expect since.places_reached(max_token) == []
  })
}
