# Reviews

## 2027-01-09, at 71e8b47

### What I tried
All of it was on the built program.
- About 110 pairs of questions for matching, and 50 for `TEACH`.
- `KEEP` with odd spacing, emoji, control characters and each size limit, and lines around the
  longest, sent in pieces. Cooks and strangers who send an expert's commands.
- Twelve cooks and three experts acting at random at once, with `DATA`, through 40 kills or stops.
  No kept question or heard version was lost, and no cook missed a correction or had one twice.
- Experts who hang up right after `KEEP`. A file cut short, removed or linked. The folder linked,
  moved away or replaced. A second server.
- 3000 long wordings taught to one question (5 s), 80,000 standing answers, and 3000 corrections in
  one burst.

I didn't try a disk that hangs, or one that fails twice in a save, or running out of memory.

### Bugs
Bugs 1 to 3 take the same steps, on a fresh server, with a pair of wordings A and B:

    ann> ASK A
    eve> KEEP q1 An answer for A.
    bob> ASK B
    eve> TEACH q2 q1
    cat> ASK B

`TEACH` should get `ERR differs`, and cat should wait at q2. Rule 9 of NOTES.md says that a standing
answer is never given automatically across a listed ingredient, a quantity or a negation, and
README.md says that `TEACH` checks this. Instead `TEACH` gets `OK 1`, and cat, like every later cook
who asks B, gets `OK answered t3 q1 …` and A's answer. None of these pairs matches without `TEACH`.

**1. `TEACH` accepts the same number with a different listed unit.**

| A | B |
|-|-|
| Can I leave the turkey out 2 more hours? | Can I leave the turkey out 2 more days? |
| How long do I roast a 5,5 kg turkey? | How long do I roast a 5,5 lb turkey? |
| How long do I roast a 2.250 kg chicken? | How long do I roast a 2.250 lb chicken? |
| Is 1 heaped tsp of salt enough for gravy? | Is 1 heaped cup of salt enough for gravy? |
| Is a third cup of salt enough? | Is a third teaspoon of salt enough? |
| How long do I roast turkey at 200 deg. C? | How long do I roast turkey at 200 deg. F? |

So do 200ºC with 200ºF (U+00BA), and 200℃ with 200℉. The plain forms rightly get `differs`: "2 hours"
with "2 days", "5.5 kg" with "5.5 lb", "1 tsp" with "1 cup", and 200°C with 200°F.

**2. `TEACH` accepts a different listed ingredient that's followed by "'s".**

| A | B |
|-|-|
| My turkey's still frozen, what now? | My chicken's still frozen, what now? |
| How do I cook a turkey's giblets? | How do I cook a duck's giblets? |

"My turkey is…" with "My chicken is…" rightly gets `differs`. It goes wrong the other way too:
teaching "My turkey's frozen, how do I thaw it?" to "How do I thaw a turkey?" gets `differs`, though
both have just turkey. With "My turkey is frozen" it's accepted.

**3. `TEACH` accepts a different number.**

| A | B |
|-|-|
| How much turkey for two people? | How much turkey for two hundred people? |
| How do I bake cookies? | How do I bake a hundred cookies? |
| How long do I roast 2-3 lb chickens? | How long do I roast 2 3-lb chickens? |
| How long do I roast a １２ lb turkey? | How long do I roast a ２０ lb turkey? |

The last has full-width digits. "2 people" with "200 people" rightly gets `differs`.

**4. Once the folder is replaced, two servers can use it, and a kept answer is lost.** This takes an
operator's mistake. With a server running on `DATA=data` and q1 standing, run
`cp -r data copy; mv data old; mv copy data`, and start a second server on `data`. A cook asks "duck"
on the first and one asks "goose" on the second, and each server's expert sends `KEEP q2 A`.

README.md says that only one server can use the folder at a time, so the second shouldn't start, or
the first should say `not-saved`. Instead it starts, and both experts get `OK kept 1`. After a
restart, `KEPT` has "goose" as q2, and "duck" is gone.

### For the owner to decide
I saw each of these. They're named in README.md or NOTES.md, or an owner could fairly accept them,
but they could hurt a user.
- **Should `KEEP q2 q1` be refused?** It's an easy slip for `TEACH q2 q1`. It sends "q1" as the
  answer, and makes that standing.
- **Should question numbers be reused after a restart?** q2 is open for "duck", the server restarts,
  and a cook's "goose" becomes q2. An expert who reconnects and resends `KEEP q2 …` makes the duck's
  answer standing for the goose.
- **Should one taught wording be removable?** `DROP` and then `KEEP` takes back all of them. If no
  cook follows the question, `KEEP` gets `no-such-question`, and the answer is gone too.
- **Should `KEEP` write a standing question's file again?** If q1.standing is removed while the server
  runs, `KEEP q1` gives `OK kept`, but q1 is gone after a restart.
- **Should `TEACH` also tell these apart?** It accepts:
  - the temperature to cook turkey "at" for the one to cook it "to", and "how long should I" for "how
    long can I", both of which matching keeps apart on purpose
  - "4 turkeys" for "a turkey for 4", "1 T salt" for "1 t salt", "2 years" for "2 nights", "per kg"
    for "per lb", and "negative 18C" or "- 18C" for "18C"
  - negations that aren't listed: "w/out flour" for "with flour", "unsafe" for "safe", "unstuffed"
    for "stuffed", and "shouldn´t" (U+00B4) for "should"
  - unlisted plurals of listed foods, such as "briskets" for "gammons", and "ghee instead of butter"
    for "butter instead of ghee"
- **Should "a pound" be kept apart when it means "per pound"?** "How long a pound do I roast a ham?"
  matches "How long do I roast a 1 lb ham?". "A2 milk" also matches "2 milk".

These are settled already, and behave as written, though each can now give a standing answer with no
expert looking: the pairs under "What matches" in README.md, `TEACH` with "thaw" for "roast" or
"over" for "under", and a rejection that doesn't follow a taught question.
