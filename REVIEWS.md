# Reviews

## 2027-01-09, at 71e8b47

### What I tried
All of it was on the built program.
- About 110 pairs of questions for matching, and 50 for `TEACH`.
- `KEEP` with odd spacing, emoji, control characters and each size limit, and lines around the
  longest, sent in pieces. Cooks and strangers who send an expert's commands.
- Twelve cooks and three experts acting at random at once, with `DATA`, through 40 kills or stops.
  No kept question or heard version was lost, and no cook missed a correction or had one twice.
- Experts who hang up right after `KEEP`. A file cut short, removed or linked. The folder linked,
  moved away or replaced. A second server.
- 3000 long wordings taught to one question (5 s), 80,000 standing answers, and 3000 corrections in
  one burst.

I didn't try a disk that hangs, or one that fails twice in a save, or running out of memory.

### Bugs
Bugs 1 to 3 take the same steps, on a fresh server, with a pair of wordings A and B:

    ann> ASK A
    eve> KEEP q1 An answer for A.
    bob> ASK B
    eve> TEACH q2 q1
    cat> ASK B

`TEACH` should get `ERR differs`, and cat should wait at q2. Rule 9 of NOTES.md says that a standing
answer is never given automatically across a listed ingredient, a quantity or a negation, and
README.md says that `TEACH` checks this. Instead `TEACH` gets `OK 1`, and cat, like every later cook
who asks B, gets `OK answered t3 q1 …` and A's answer. None of these pairs matches without `TEACH`.

**1. `TEACH` accepts the same number with a different listed unit.**

| A | B |
|-|-|
| Can I leave the turkey out 2 more hours? | Can I leave the turkey out 2 more days? |
| How long do I roast a 5,5 kg turkey? | How long do I roast a 5,5 lb turkey? |
| How long do I roast a 2.250 kg chicken? | How long do I roast a 2.250 lb chicken? |
| Is 1 heaped tsp of salt enough for gravy? | Is 1 heaped cup of salt enough for gravy? |
| Is a third cup of salt enough? | Is a third teaspoon of salt enough? |
| How long do I roast turkey at 200 deg. C? | How long do I roast turkey at 200 deg. F? |

So do 200ºC with 200ºF (U+00BA), and 200℃ with 200℉. The plain forms rightly get `differs`: "2 hours"
with "2 days", "5.5 kg" with "5.5 lb", "1 tsp" with "1 cup", and 200°C with 200°F.

**2. `TEACH` accepts a different listed ingredient that's followed by "'s".**

| A | B |
|-|-|
| My turkey's still frozen, what now? | My chicken's still frozen, what now? |
| How do I cook a turkey's giblets? | How do I cook a duck's giblets? |

"My turkey is…" with "My chicken is…" rightly gets `differs`. It goes wrong the other way too:
teaching "My turkey's frozen, how do I thaw it?" to "How do I thaw a turkey?" gets `differs`, though
both have just turkey. With "My turkey is frozen" it's accepted.

**3. `TEACH` accepts a different number.**

| A | B |
|-|-|
| How much turkey for two people? | How much turkey for two hundred people? |
| How do I bake cookies? | How do I bake a hundred cookies? |
| How long do I roast 2-3 lb chickens? | How long do I roast 2 3-lb chickens? |
| How long do I roast a １２ lb turkey? | How long do I roast a ２０ lb turkey? |

The last has full-width digits. "2 people" with "200 people" rightly gets `differs`.

**4. Once the folder is replaced, two servers can use it, and a kept answer is lost.** This takes an
operator's mistake. With a server running on `DATA=data` and q1 standing, run
`cp -r data copy; mv data old; mv copy data`, and start a second server on `data`. A cook asks "duck"
on the first and one asks "goose" on the second, and each server's expert sends `KEEP q2 A`.

README.md says that only one server can use the folder at a time, so the second shouldn't start, or
the first should say `not-saved`. Instead it starts, and both experts get `OK kept 1`. After a
restart, `KEPT` has "goose" as q2, and "duck" is gone.

### For the owner to decide
I saw each of these. They're named in README.md or NOTES.md, or an owner could fairly accept them,
but they could hurt a user.
- **Should `KEEP q2 q1` be refused?** It's an easy slip for `TEACH q2 q1`. It sends "q1" as the
  answer, and makes that standing.
- **Should question numbers be reused after a restart?** q2 is open for "duck", the server restarts,
  and a cook's "goose" becomes q2. An expert who reconnects and resends `KEEP q2 …` makes the duck's
  answer standing for the goose.
- **Should one taught wording be removable?** `DROP` and then `KEEP` takes back all of them. If no
  cook follows the question, `KEEP` gets `no-such-question`, and the answer is gone too.
- **Should `KEEP` write a standing question's file again?** If q1.standing is removed while the server
  runs, `KEEP q1` gives `OK kept`, but q1 is gone after a restart.
- **Should `TEACH` also tell these apart?** It accepts:
  - the temperature to cook turkey "at" for the one to cook it "to", and "how long should I" for "how
    long can I", both of which matching keeps apart on purpose
  - "4 turkeys" for "a turkey for 4", "1 T salt" for "1 t salt", "2 years" for "2 nights", "per kg"
    for "per lb", and "negative 18C" or "- 18C" for "18C"
  - negations that aren't listed: "w/out flour" for "with flour", "unsafe" for "safe", "unstuffed"
    for "stuffed", and "shouldn´t" (U+00B4) for "should"
  - unlisted plurals of listed foods, such as "briskets" for "gammons", and "ghee instead of butter"
    for "butter instead of ghee"
- **Should "a pound" be kept apart when it means "per pound"?** "How long a pound do I roast a ham?"
  matches "How long do I roast a 1 lb ham?". "A2 milk" also matches "2 milk".

These are settled already, and behave as written, though each can now give a standing answer with no
expert looking: the pairs under "What matches" in README.md, `TEACH` with "thaw" for "roast" or
"over" for "under", and a rejection that doesn't follow a taught question.

## 2027-01-09, a second review, at 826efc9

### What I tried
All of it was on the built program, in places that the review above didn't go. The code hasn't
changed since then, so its bugs still stand.
- About 170 pairs for matching without `TEACH`, mostly the same words in another order or role.
- 200,000 random asks and 8,800 `TEACH`s, made of listed words, numerals and odd characters. Nothing
  panicked, and 500 standing questions were the same after a restart.
- Thirty cooks asking and rejecting while three experts merged, answered, corrected, kept and
  dropped. No notice was out of order, and the last `BOARD` agreed with what the cooks had been told.
- Writes, syncs, renames and removals that fail, also during the undo, for `KEEP`, `CORRECT`, `TEACH`
  and `DROP`. A restart always agreed with the reply. Slow writes, syncs and renames, and a stop
  during a save. I made these faults with strace's `inject`.
- Memory filled by questions, rejections, standing answers and cooks who don't read, and a restart
  with it full.
- Odd values of `EXPERTS` and `DATA`, and the one-minute limits on silent clients.

### Bugs
Bugs 5 and 6 need no `TEACH`. On a fresh server, ann asks A and bob asks B. Bob should get
`OK opened t2 q2 …`, but gets `OK matched t2 q1 2 …`. After `KEEP q1 text`, every later cook who asks
B gets A's answer at once.

**5. Questions match when their quantity measures different things.**

| A | B |
|-|-|
| How much uncooked rice to make 3 cups? | How much does 3 cups of uncooked rice make? |
| How much rice to make 3 cups cooked? | How much cooked rice does 3 cups make? |
| How much popcorn to make 8 cups? | How much does 8 cups of popcorn make? |
| Is cooked chicken safe for 20 minutes? | Is chicken cooked 20 minutes safe? |
| Is it safe to freeze leftover turkey 5 days? | Is 5-day leftover turkey safe to freeze? |

In the first three, A's quantity is what comes out and B's is what goes in. So the rice's answers are
about 1 cup and about 9, and B was told "1 cup." In the fourth, A's time is on the table and B's is in
the oven, and B was told "Yes." SPEC.md says that questions that differ in quantity are never merged
automatically, and README.md says that word order counts unless a question "can only be read one
way". None of these is among the kinds of miss that it lists.

**6. "Is it OK not to…" matches "Shouldn't I…", which takes the opposite answer.**

| A | B |
|-|-|
| Shouldn't I refrigerate pumpkin pie? | Is it OK not to refrigerate pumpkin pie? |
| Shouldn't I thaw the turkey? | Is it OK not to thaw the turkey? |
| Don't you cook the ham? | Is it OK to not cook the ham? |

A asks whether to do it, and B whether to leave it undone, so they differ in negation (SPEC.md, and
rules 1 and 9). With `KEEP q1 Yes.` for the first A, a cook who asks whether it's OK not to
refrigerate the pie gets `ANSWER q1 v1 Yes.`

**7. Strangers who don't read their replies can stop every expert from seeing the board.** Start with
`STET_MEMORY=64M`.
1. 100 cooks each ask 18 different questions, such as "roast 7 turkeys for 12". `TOP 1000` works.
2. More cooks connect until one gets `BYE full`, which takes 380. Each has a 4 KB receive buffer.
3. One of those sends `ASK freeze gravy`, padded with "!" to 500 bytes.
4. Each of them sends `ASK freeze gravy` up to 24,000 times, and reads nothing.

NOTES.md says that when memory is nearly used up, "experts can carry on", and that each cook counts
as 64 KB. So `TOP` should give its ten rows. Instead an expert who sends `TOP` has the connection
reset, with no `ERR` or `BYE`, and so does one who sends `WATCH`. Signing in again doesn't help. It
lasted for about a minute after that one burst, and `ANSWER` still worked. The resets also came at
256M, with four times as many cooks.

**8. With memory nearly full of standing questions, `KEPT` and `ANSWERED` cut the expert off.** With
`STET_MEMORY=64M`, have cooks ask "roast N turkeys" for each N, give each `KEEP question Yes.`, and
let the cooks leave. By 85,000 questions, even `KEPT 1` resets the expert's connection, though cooks
don't get `full` until about 88,000. By then `KEPT` and `ANSWERED` do it too, on a new connection each
time. They should give their rows, by the same line of NOTES.md, and `KEPT` is how an expert would
find what to `DROP`. `TOP` and `SHOW` still work. It also happened by 65,000 with answers of 200
bytes, and by 335,000 at 256M.

**9. A save that's slow at its rename holds up every cook and expert.** This takes a stalled disk.
With `DATA`, and q2 open, attach `strace -f -p PID -e inject=renameat:delay_enter=8s:when=1`. Eve sends
`KEEP q2 Two hours.` A second later, a cook sends `ASK freeze gravy`.

The cook should get a reply at once, and so should another expert's `ANSWER` to it, as they do when
the write or the sync is what's slow. NOTES.md says that another expert waits for a save only to
change the questions in it, or to save something. Instead nobody was served until the rename was
done: 8 seconds here, and 70 with a delay of 70.

### For the owner to decide
- **Should a stop send cooks what's queued for them before `BYE shutting-down`?** With a sync that
  takes a second, send `KEEP q2 X` and then SIGTERM. The expert gets `OK kept 1`, but the cook gets
  only the `BYE`. With a sound disk and 200 `ANSWER`s in one burst as it was stopped, 10 runs of 30
  lost some, and at worst 200 got `OK 1` while 120 cooks got an answer. Rule 3 has no exception for
  this, but it may be the server library's way of stopping. No answer was lost when the stop came
  after the `OK`.
- **Should an empty `DATA` be refused?** `DATA=` counts as unset, as it would be from a mistyped
  variable in a start script. Nothing is logged, `KEEP` gives `OK kept 1`, and a restart loses it all.
- **Should "lb." match "lb"?** "How long do I roast a 12 lb. turkey?" doesn't match the same question
  without the point, and nor does "2 tbsp. butter". That errs on the safe side, but it's a common
  spelling.
- **Should these be kept apart?** Each can be read two ways, and matches:
  - "4 1/4-lb burgers" (four quarter-pounders) and "4.25 lb burgers"
  - "two, three lb chickens" and "two - three lb chickens"
  - "Is an egg a day safe?" and "Are eggs safe for 24 hours?"
  - "Is it time to carve the turkey?" and "How long to carve a turkey?"
