// Teaching a wording to a standing question.
import server/scenarios
import ./helpers {
  answered, more_days, more_hours, more_hrs, receive, send, teach_unthaw, thaw, unthaw, with_cooks,
  with_standing,
}

with scenarios

test "a taught wording answers later cooks, and is shown last" {
  with_standing(["bob", "cat"], () => {
    teach_unthaw()
    _ = send("bob", "ASK de-ice a turkey")
    expect send("eve", "TEACH q3 q1") == "OK 1\n"
    expect send("eve", "SHOW q1").lines() == [
      "OK 7",
      "question {thaw}",
      "answer v1 In the fridge.",
      "asked 1 Hi, how do I unthaw a turkey?",
      "asked 1 de-ice a turkey",
      "asked 1 {unthaw}",
      "taught {unthaw}",
      "taught de-ice a turkey",
    ]
  })
}

test "a plain merge teaches nothing" {
  with_standing(["bob", "cat"], () => {
    _ = send("bob", "ASK {unthaw}")
    expect send("eve", "MERGE q2 q1") == "OK 1\n"
    expect send("cat", "ASK Hi, how do I unthaw a turkey?")
      == "OK opened t3 q3 1 Hi, how do I unthaw a turkey?\n"
  })
}

test "a question isn't taught a wording that reads the same as one that it has" {
  with_standing(["bob", "cat"], () => {
    teach_unthaw()
    _ = send("bob", "REJECT t2\nASK How to defrost turkey")
    expect send("eve", "TEACH q3 q1\nTEACH q4 q1\nTOP") == "OK 1\nOK 1\nOK 0\n"
    expect send("eve", "SHOW q1").lines().filter(line => line.starts_with("taught"))
      == ["taught {unthaw}"]
  })
}

test "a wording with another ingredient, quantity or negation can't be taught" {
  with_standing(["bob"], () => {
    for text in ["thaw a ham", "thaw a 12 lb turkey", "not thaw a turkey"] {
      _ = send("bob", "ASK How do I {text}?")
    }

    expect send("eve", "TEACH {each("q2", "q3", "q4")} q1") == "ERR differs\n"
    expect send("eve", "TEACH q2 q3") == "ERR not-standing\n"
    expect send("eve", "TOP").starts_with("OK 3\n")
    expect receive("bob") == ""
  })
}

test "a wording can be taught if only its other words differ" {
  (turkey, butter) = ("How long do I cook a 12 lb turkey?", "Can I use butter instead of oil?")
  (first, taught, reply) = each(
    (turkey, "How long will a twelve-pound turkey take?", "OK 1\n"),
    (turkey, "How long will a 14 lb turkey take?", "ERR differs\n"),
    (butter, "Is oil ok in place of butter?", "ERR differs\n"),
  )
  with_cooks(["bob"], () => {
    _ = send("bob", "ASK {first}\nASK {taught}")
    expect send("eve", "ANSWER q1 So.\nKEEP q1\nTEACH q2 q1") == "OK 1\nOK kept\n{reply}"
  })
}

// Ann's wording is kept, and eve tries to teach it bob's, which cat then asks too.
fn expect_lesson(kept: Str, taught: Str, is_accepted: Bool) {
  with_cooks(["ann", "bob", "cat"], () => {
    _ = send("ann", "ASK {kept}")
    expect send("bob", "ASK {taught}") == "OK opened t2 q2 1 {taught}\n"
    expect send("eve", "KEEP q1 Yes.") == "OK kept 1\n"
    replies = [send("eve", "TEACH q2 q1"), send("cat", "ASK {taught}")]
    if is_accepted {
      expect replies == ["OK 1\n", "OK answered t3 q1 3 {kept}\nANSWER q1 v1 Yes.\n"]
    } else {
      expect replies == ["ERR differs\n", "OK matched t3 q2 2 {taught}\n"]
    }
  })
}

test "the same number with another unit can't be taught" {
  roast = "How long do I roast"
  (kept, taught) = each(
    (more_hours, more_days),
    ("{roast} a 5,5 kg turkey?", "{roast} a 5,5 lb turkey?"),
    ("Is 1 heaped tsp of salt enough for gravy?", "Is 1 heaped cup of salt enough for gravy?"),
    ("Is a third cup of salt enough?", "Is a third teaspoon of salt enough?"),
    ("{roast} turkey at 200 deg. C?", "{roast} turkey at 200 deg. F?"),
    ("{roast} turkey at 200ºC?", "{roast} turkey at 200ºF?"),
    ("{roast} turkey at 200℃?", "{roast} turkey at 200℉?"),
  )
  expect_lesson(kept, taught, is_accepted: false)
}

test "a wording can be taught with the same unit, or with one that's no number's" {
  (kept, taught) = each(
    (more_hours, more_hrs),
    ("How long do I roast a 12 lb turkey?", "How many hours for a 12 lb turkey?"),
    ("How much turkey for 12 people?", "For 12 people, how many pounds of turkey?"),
  )
  expect_lesson(kept, taught, is_accepted: true)
}

test "an a before one word and a unit is a quantity, so it doesn't match the" {
  sit_out = "How long can ham sit out"
  expect_lesson("{sit_out} on a hot day?", "{sit_out} on the hot day?", is_accepted: false)
}

test "a filler before not, or a point after a unit, keeps apart wordings that can be taught" {
  (kept, taught) = each(
    ("How long can I not baste a turkey?", "How long is it OK not to baste a turkey?"),
    ("How long do I roast a 12 lb turkey?", "How long do I roast a 12 lb. turkey?"),
  )
  expect_lesson(kept, taught, is_accepted: true)
}

test "an ingredient with 's after it is that ingredient" {
  apostrophe = each("'", "’")
  (kept, taught, is_accepted) = each(
    ("My turkey's still frozen, what now?", "My chicken's still frozen, what now?", false),
    ("How do I cook a turkey's giblets?", "How do I cook a duck's giblets?", false),
    ("How do I thaw a turkey?", "My turkey's frozen, how do I thaw it?", true),
  )
  expect_lesson(kept.replace("'", apostrophe), taught.replace("'", apostrophe), is_accepted)
}

test "a merge's refusals come first, and then not-standing, apart, differs and conflict" {
  with_standing(["bob", "cat"], () => {
    _ = send("bob", "ASK thaw ham\nASK roast turkey")
    _ = send("cat", "ASK defrost ham\nREJECT t4")
    _ = send("eve", "ANSWER q2 Slowly.\nANSWER q3 Slowly.")
    _ = send("bob", "ASK thaw ham\nASK roast turkey")
    expect send("eve", each("TEACH q9 q1", "TEACH q5 q9")) == "ERR no-such-question\n"
    expect send("eve", "TEACH q2 q2\nTEACH q2 q3") == "ERR same-question\nERR already-answered\n"
    expect send("eve", "TEACH q4 q3") == "ERR not-standing\n"
    expect send("eve", "KEEP q2\nKEEP q3") == "OK kept\nOK kept\n"
    expect send("eve", "TEACH q4 q1\nTEACH q5 q1\nTEACH q6 q1")
      == "ERR apart\nERR differs\nERR conflict\n"
    expect send("eve", "TOP").starts_with("OK 3\n")
  })
}

test "a question can't be kept if it reads the same as a taught wording" {
  with_standing(["bob", "cat"], () => {
    teach_unthaw()
    _ = send("bob", "REJECT t2")
    expect send("eve", "ANSWER q3 In water.\nKEEP q3") == "OK 1\nERR conflict\n"
  })
}

test "cooks who reject a taught wording get back together, and are corrected after a drop" {
  with_standing(["bob", "cat", "dee"], () => {
    teach_unthaw()
    expect send("cat", "REJECT t3") == "OK opened t3 q3 1 Hi, how do I unthaw a turkey?\n"
    expect send("bob", "REJECT t2") == "OK matched t2 q3 2 Hi, how do I unthaw a turkey?\n"
    expect send("eve", "DROP q1\nDROP q1\nKEPT") == "OK dropped\nERR not-standing\nOK 0\n"
    expect send("dee", "ASK {thaw}") == "OK opened t4 q4 1 {thaw}\n"
    expect send("eve", "CORRECT q1 A day per 4 lb.") == "OK 2\n"
    for cook in ["bob", "cat"] {
      expect send(cook, "QUIT") == "CORRECTION q1 v2 A day per 4 lb.\nOK bye\n"
    }

    expect send("eve", "SHOW q1") == "ERR no-such-question\n"
  })
}

test "a rejection doesn't follow a question that's taught to another" {
  with_standing(["cat", "bob"], () => {
    expect send("cat", "ASK {unthaw}") == "OK opened t2 q2 1 {unthaw}\n"
    expect send("bob", "ASK How do I unthaw my turkey?") == "OK matched t3 q2 2 {unthaw}\n"
    expect send("bob", "REJECT t3") == "OK opened t3 q3 1 How do I unthaw my turkey?\n"
    expect send("eve", "TEACH q2 q1") == "OK 1\n"
    expect send("bob", "ASK {unthaw}") == answered(4, 2)
    expect send("bob", "REJECT t4") == "OK opened t4 q4 1 {unthaw}\n"
  })
}

test "a question that's dropped and kept again has lost its taught wordings" {
  with_standing(["bob", "cat"], () => {
    teach_unthaw()
    expect send("eve", "DROP q1\nKEEP q1") == "OK dropped\nOK kept\n"
    expect not send("eve", "SHOW q1").contains("taught")
    expect send("cat", "ASK {unthaw}") == "OK opened t4 q3 1 {unthaw}\n"
  })
}
