// Cooks asking, and which questions match.
import server/scenarios { close, wait }
import ./helpers { at_once, send, with_cooks }

with scenarios

// ## Asking

test "a cook joins a matching question, or opens a new one" {
  with_cooks(["ann", "bo"], () => {
    expect send("ann", "ASK Can I freeze gravy?") == "OK opened t1 q1 1 Can I freeze gravy?\n"
    expect send("bo", "ask can i freeze GRAVY?\r") == "OK matched t2 q1 2 Can I freeze gravy?\n"
    expect send("bo", "ASK Can I freeze ham?") == "OK opened t3 q2 1 Can I freeze ham?\n"
  })
}

test "a cook who asks twice is counted once, and keeps their ticket" {
  with_cooks(["ann"], () => {
    expect send("ann", "ASK freeze gravy") == "OK opened t1 q1 1 freeze gravy\n"
    expect send("ann", "ASK   freeze gravy  ") == "OK opened t1 q1 1 freeze gravy\n"
    expect send("ann", "ASK Freeze gravy") == "OK matched t2 q1 1 freeze gravy\n"
  })
}

test "a cook who has gone isn't counted, and a question goes with its last cook" {
  with_cooks(["ann", "bo", "cy"], () => {
    _ = send("ann", "ASK freeze gravy")
    _ = send("bo", "ASK freeze gravy")
    close("ann")
    wait(1s)
    expect send("bo", "ASK freeze gravy") == "OK matched t2 q1 1 freeze gravy\n"
    expect send("bo", "QUIT") == "OK bye\n"
    expect send("cy", "ASK freeze gravy") == "OK opened t3 q2 1 freeze gravy\n"
  })
}

test "cooks who ask at once share one question" {
  with_cooks(["ann", "bo", "cy"], () => {
    gravy = "ASK freeze gravy"
    replies = at_once([("ann", gravy), ("bo", gravy), ("cy", gravy)])
    expect replies.sorted() == [
      "OK matched t2 q1 2 freeze gravy\n",
      "OK matched t3 q1 3 freeze gravy\n",
      "OK opened t1 q1 1 freeze gravy\n",
    ]
  })
}

test "a cook can wait for twenty things at a time" {
  with_cooks(["ann"], () => {
    for n in 1..=20 {
      expect send("ann", "ASK boil {n} eggs").starts_with("OK opened t{n} ")
    }

    expect send("ann", "ASK boil 21 eggs") == "ERR too-many\n"
    expect send("ann", "ASK boil 1 eggs") == "OK opened t1 q1 1 boil 1 eggs\n"
  })
}

test "each wording of one question counts toward a cook's twenty" {
  with_cooks(["ann"], () => {
    for n in 1..=20 {
      how = if n == 1 { "opened" } else { "matched" }
      expect send("ann", "ASK thaw turkey{"?".repeat(n)}") == "OK {how} t{n} q1 1 thaw turkey?\n"
    }

    expect send("ann", "ASK thaw turkey{"?".repeat(21)}") == "ERR too-many\n"
    expect send("ann", "ASK thaw turkey??") == "OK matched t2 q1 1 thaw turkey?\n"
  })
}

// ## Matching

// Each question is asked by a new cook, who has to be told that it opened or matched as given.
fn expect_places(asks: [(Str, Str)]) {
  for index, (text, place) in asks {
    expect send("cook {index}", "COOK") == "OK cook\n"
    reply = send("cook {index}", "ASK {text}")
    words = reply.words().list()
    expect "{words[1]} {words[3]}" == place
  }
}

test "the meat's temperature isn't the oven's" {
  with_cooks([], () => {
    expect_places([
      ("What temperature do I cook turkey at?", "opened q1"),
      ("At what temp should I cook my turkey?", "matched q1"),
      ("What temperature to cook turkey?", "matched q1"),
      ("What temperature do I cook turkey to?", "opened q2"),
      ("What temp should I cook my turkey to? Thanks", "matched q2"),
    ])
    expect send("eve", "TOP").lines() == [
      "OK 2",
      "q1 3 t1 open What temperature do I cook turkey at?",
      "q2 2 t4 open What temperature do I cook turkey to?",
    ]
  })
}

test "a temperature to reach is one question, wherever its to is" {
  with_cooks([], () => expect_places([
    ("At what temperature should I reheat ham?", "opened q1"),
    ("To what temperature should I reheat ham?", "opened q2"),
    ("Reheat ham to what temperature?", "matched q2"),
    ("Reheat ham at what temperature?", "matched q1"),
  ]))
}

test "what to roast in, on and at are three questions" {
  with_cooks([], () => expect_places([
    ("What do I roast a turkey in?", "opened q1"),
    ("What do I roast a turkey on?", "opened q2"),
    ("What do I roast a turkey at?", "opened q3"),
    ("What should I roast my turkey in, please?", "matched q1"),
  ]))
}

test "how long I can isn't how long I should" {
  with_cooks([], () => expect_places([
    ("How long should I chill dough?", "opened q1"),
    ("How long do I refrigerate dough?", "matched q1"),
    ("How long can I refrigerate dough?", "opened q2"),
    ("How long can you chill dough?", "matched q2"),
    ("How long is it ok to chill dough?", "matched q2"),
    ("How do I thaw a turkey?", "opened q3"),
    ("How can I thaw my turkey?", "matched q3"),
  ]))
}

test "how much time I can is how long I can" {
  with_cooks([], () => expect_places([
    ("How long can I chill dough?", "opened q1"),
    ("How much time can I chill dough?", "matched q1"),
    ("How much time should I chill dough?", "opened q2"),
    ("For how much time is it ok to chill dough?", "matched q1"),
  ]))
}

fn expect_apart(first: Str, second: Str) {
  with_cooks([], () => expect_places([(first, "opened q1"), (second, "opened q2")]))
}

fn expect_match(first: Str, second: Str) {
  with_cooks([], () => expect_places([(first, "opened q1"), (second, "matched q1")]))
}

test "whether I may leave something undone isn't whether I should do it" {
  (first, second) = each(
    ("Shouldn't I refrigerate pumpkin pie?", "Is it OK not to refrigerate pumpkin pie?"),
    ("Don't you cook the ham?", "Is it OK to not cook the ham?"),
    ("Can I not thaw the turkey?", "Shouldn't I thaw the turkey?"),
    ("Can I not thaw the turkey?", "Is it OK not to thaw the turkey?"),
  )
  expect_apart(first, second)
}

test "the ways to ask whether I may leave something undone match" {
  (first, second) = each(
    ("Is it OK not to thaw the turkey?", "Is it okay to not defrost my turkey?"),
    ("Can I not thaw the turkey?", "Can we not thaw the turkey?"),
  )
  expect_match(first, second)
}

test "how many days I can isn't how many days I should" {
  with_cooks([], () => expect_places([
    ("How many days can I brine a turkey?", "opened q1"),
    ("How many days should I brine a turkey?", "opened q2"),
    ("How many days is it OK to brine a turkey?", "matched q1"),
    ("How many days to brine a turkey?", "matched q2"),
    ("How many hours can I leave turkey out?", "opened q3"),
    ("How many hours should I leave turkey out?", "opened q4"),
  ]))
}

test "A2 milk isn't 2 milk" { expect_apart("Can I use A2 milk?", "Can I use 2 milk?") }

test "the same words in another order don't match if their quantity may measure something else" {
  (first, second) = each(
    ("How much uncooked rice to make 3 cups?", "How much does 3 cups of uncooked rice make?"),
    ("How much rice to make 3 cups cooked?", "How much cooked rice does 3 cups make?"),
    ("How much pasta to make 2 lb?", "How much does 2 lb of pasta make?"),
    ("Is cooked chicken safe for 20 minutes?", "Is chicken cooked 20 minutes safe?"),
    ("Is cooked chicken safe at 140F?", "Is chicken cooked 140F safe?"),
    ("Is it safe to freeze leftover turkey 5 days?", "Is 5-day leftover turkey safe to freeze?"),
  )
  expect_apart(first, second)
}

test "a question with a quantity can still be reworded" {
  (first, second) = each(
    ("Is cooked chicken safe for 20 minutes?", "Hi, is my cooked chicken safe for twenty mins?"),
    ("How long do I cook 2 cups of rice?", "Cooking time for 2 cups of rice"),
    ("How long do I roast a 12 lb turkey?", "My turkey is 12 lbs. How long to roast?"),
  )
  expect_match(first, second)
}
