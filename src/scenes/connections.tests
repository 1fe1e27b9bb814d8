// Greetings, lines, silences and shutdowns.
import server/scenarios { checkpoint, send_sigterm, wait, write_bytes }
import ./helpers { max_token, receive, send, with_cooks }

with scenarios

test "a bad greeting closes the connection" {
  with_cooks([], () => {
    reply = write_bytes("ann", "ASK freeze gravy\nCOOK\n", 1s)
    expect reply.bytes() == "ERR bad-command\n"
    expect reply.is_closed()
  })
}

test "a greeting that's too long is refused with a reason" {
  with_cooks([], () => expect send("ann", "EXPERT {"x".repeat(3000)}") == "ERR too-long\n")
}

test "every first line is either accepted or told why it isn't" {
  start = each("", "COOK", "EXPERT ", "EXPERT {max_token}", "ASK ")
  bytes: List<u8> = [' ', 'x', 0, 255]
  padding = List.filled(each(0, 1, 2090, 2101, 100_000), each(bytes))
  with_cooks([], () => {
    reply = write_bytes("ann", concat([start, padding, "\n"]), 1s)
    expect reply.bytes().count(byte => byte == '\n') == 1
    expect reply.bytes().starts_with(if reply.is_closed() { "ERR " } else { "OK " })
  })
}

test "a mistake or a long silence doesn't cost a cook their place" {
  with_cooks(["ann"], () => {
    _ = send("ann", "ASK freeze gravy")
    expect send("ann", "AKS freeze ham") == "ERR bad-command\n"
    expect send("ann", "ASK") == "ERR no-question\n"
    expect send("ann", "ASK ham\rANSWER q1 1 eat it raw") == "ERR bad-text\n"
    expect write_bytes("ann", concat(["ASK ", [255], "\n"]), 1s).bytes() == "ERR bad-text\n"
    expect send("ann", "ASK {"x".repeat(each(501, 10_000))}") == "ERR too-long\n"
    wait(5m)
    expect send("ann", "ASK freeze gravy") == "OK opened t1 q1 1 freeze gravy\n"
  })
}

test "a cook who stalls in the middle of a line is dropped after a minute, and isn't counted" {
  with_cooks(["ann", "bo"], () => {
    for cook in ["ann", "bo"] { _ = send(cook, "ASK freeze gravy") }

    _ = write_bytes("ann", each("ASK thaw", "x".repeat(2102), "x".repeat(4200)), 1s)
    wait(50s)
    expect send("eve", "TOP") == "OK 1\nq1 2 t1 open freeze gravy\n"
    wait(15s)
    expect send("eve", "TOP") == "OK 1\nq1 1 t2 open freeze gravy\n"
    expect write_bytes("ann", "", 1s).is_closed()
  })
}

test "a line is the same wherever it's cut, even if news goes out between its pieces" {
  (size, ending) = (each(2100, 2101), each("\n", "\r\n"))
  line = "{"ASK thaw ham".pad_start(size)}{ending}"
  cut = each(1, 2099, line.size - 2, line.size - 1)
  with_cooks(["ann"], () => {
    _ = write_bytes("ann", "ASK freeze gravy\n{line[..cut]}", 1s)
    expect send("eve", "ANSWER q1 No.") == "OK 1\n"
    reply = if size == 2100 { "OK opened t2 q2 1 thaw ham\n" } else { "ERR too-long\n" }
    expect write_bytes("ann", line[cut..], 1s).bytes().utf8_lossy() == "ANSWER q1 v1 No.\n{reply}"
    wait(10m)
    expect send("ann", "QUIT") == "OK bye\n"
  })
}

test "a cook who stalls in a line that came with an earlier one is dropped after a minute" {
  with_cooks(["ann"], () => {
    _ = write_bytes("ann", "ASK freeze gravy\n{each("ASK", "x".repeat(3000))}", 1s)
    wait(55s)
    expect send("eve", "TOP") == "OK 1\nq1 1 t1 open freeze gravy\n"
    wait(10s)
    expect send("eve", "TOP") == "OK 0\n"
  })
}

test "a cook who reads nothing holds up nobody, and is dropped after a minute" {
  with_cooks(["ann", "bo"], () => {
    for cook in ["ann", "bo"] { _ = send(cook, "ASK freeze gravy") }

    _ = send("eve", "ANSWER q1 No.")
    _ = receive("bo")
    text = "x".repeat(2000)
    for version in 2..=50 {
      expect send("eve", "CORRECT q1 {text}") == "OK 2\n"
      expect receive("bo") == "CORRECTION q1 v{version} {text}\n"
    }

    wait(70s)
    expect send("eve", "CORRECT q1 Yes.") == "OK 1\n"
  })
}

test "a shutdown tells waiting cooks, and doesn't wait for them" {
  with_cooks(["ann"], () => {
    _ = send("ann", "ASK freeze gravy")
    since = checkpoint()
    send_sigterm()
    expect since.exit_codes() == [0]
    expect checkpoint().at - since.at < 1000
    expect receive("ann") == "BYE shutting-down\n"
  })
}
