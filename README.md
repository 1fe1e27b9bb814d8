# Asked Once, Answered to All

A broker for a cooking help desk. Cooks ask over TCP. Questions that mean the same are merged,
experts see which have the most cooks waiting, and each answer is copied to everyone who asked. An
expert can make an answer *standing*, and then later cooks get it at once.

    stet build
    EXPERTS=eve:change-this-to-a-random-token DATA=data tmp/main --listen 127.0.0.1:7000

`EXPERTS` is a comma-separated list of `name:token`. `DATA` is the folder for standing questions, and
without it nothing is saved. Everything else is kept in memory. There's no TLS, so put a TLS proxy in
front of it if experts connect over a network that you don't trust.

Connect with any line client, such as `nc 127.0.0.1 7000`. Here are two cooks and an expert:

    ann> COOK
    ann< OK cook
    ann> ASK How long do I roast a 12 lb turkey?
    ann< OK opened t1 q1 1 How long do I roast a 12 lb turkey?
    bob> COOK
    bob< OK cook
    bob> ASK Roasting time for a twelve-pound turkey
    bob< OK matched t2 q1 2 How long do I roast a 12 lb turkey?
    bob> ASK Roasting time for a 14 lb turkey
    bob< OK opened t3 q2 1 Roasting time for a 14 lb turkey
    eve> EXPERT change-this-to-a-random-token
    eve< OK expert eve
    eve> TOP
    eve< OK 2
    eve< q1 2 t1 open How long do I roast a 12 lb turkey?
    eve< q2 1 t3 open Roasting time for a 14 lb turkey
    eve> ANSWER q1 About 2 hours at 325F.
    eve< OK 2
    ann< ANSWER q1 v1 About 2 hours at 325F.
    bob< ANSWER q1 v1 About 2 hours at 325F.
    bob> REJECT t2
    bob< OK opened t2 q3 1 Roasting time for a twelve-pound turkey
    eve> CORRECT q1 About 3 hours at 325F.
    eve< OK 2
    ann< CORRECTION q1 v2 About 3 hours at 325F.
    bob< CORRECTION q1 v2 About 3 hours at 325F.

## The protocol
Lines are UTF-8. The first is `COOK` or `EXPERT token`, and `QUIT` is the last. Each command gets
`OK …` or `ERR reason`, and `OK n` from a listing is followed by n lines. A ticket (`t2`) is one
cook's place in line, and a question (`q1`) is what they share with others.

| A cook sends | The reply |
|-|-|
| `ASK text` | `OK how ticket question waiting wording`, where how is `opened`, `matched`, `merged` or `answered`. After `answered` comes the `ANSWER` |
| `REJECT ticket` | The same, for the open question that the ticket has moved to |

Between replies, a cook may be sent `ANSWER question version text`,
`CORRECTION question version text` or `MERGED from into wording`.

| An expert sends | The reply |
|-|-|
| `TOP [n]` | A listing of `question waiting oldest-ticket status wording`. The status is `open`, or `apart` if its cook rejected a question that looked the same |
| `WATCH [n]` | `OK watching`, and then `BOARD n` with those rows whenever they change, at most once a second |
| `UNWATCH` | `OK unwatched` |
| `SHOW question` | A listing of `question wording`, any `answer version text`, `asked count wording` for its 100 commonest wordings, and `taught wording` for each taught one, oldest first |
| `ANSWERED [n]` | A listing of `question recipients version wording`, newest question first |
| `ANSWER question text` | `OK` and the number of cooks who were told |
| `CORRECT question text` | The same |
| `MERGE from into` | The same. `from` has to be open. If `into` has an answer, the moved cooks get it |
| `KEEP question` | `OK kept`. The question has to be answered, and is now standing |
| `KEEP question text` | `OK kept` and the number of cooks who were told. The question has to be open, and is now answered and standing |
| `TEACH from into` | As for `MERGE`. `into` has to be standing, and learns `from`'s first wording |
| `DROP question` | `OK dropped`. It loses its taught wordings, and is an ordinary answered question |
| `KEPT [n]` | `ANSWERED`, for standing questions alone |

A listing has up to 10 rows, or n, which is at most 1000. A question can have 500 bytes and an answer
2000, and a cook can't ask more while they're waiting on 20 tickets. Asking in exactly the same words
again gives the ticket that's waiting, and any other wording gives a new one. An ask that a standing
question answers always gets a new ticket, outside the 20, and a connection can make 100 of those.

The reasons are `bad-command`, `bad-text`, `too-long`, `no-question`, `too-many`, `full`,
`no-such-ticket`, `not-a-match`, `no-such-question`, `already-answered`, `not-answered`,
`same-question`, `not-standing`, `apart`, `differs`, `conflict`, `not-saved`, `bad-token` and
`try-later`. An error closes the connection only on its first line. The server may also close it
after `BYE full`, `BYE shutting-down` or `BYE too-slow`. A stop can drop answers that were still
queued, even though the expert got `OK`.

When memory is nearly used up, new cooks and new asks get `full`, and an expert's listings still
give their rows. A cook who doesn't read has to wait, and is disconnected after a minute. Answers,
corrections and rejections are never refused for memory, so enough of those can still use up the
rest.

## What matches
Two questions match only if they're equal once filler words are dropped, synonyms are given one name
and quantities are converted exactly. A word that isn't in the lists has to be in both. Word order
counts, except in a question with just one ingredient that can only be read one way. So the broker
errs toward keeping questions apart, and an expert merges the rest. The lists are in src/words/, and
are built into the program. NOTES.md says where a filler, a small word such as "to", a plural or a
hyphen still counts.

These differences count too, each as far as its limit:
- **"Is it OK not to"**, "can I not" and "shouldn't I" are three questions. The phrase has to be
  right before "not" or "to not", so "is it OK for me not to" still matches "shouldn't I".
- **Word order** always counts with a time or a temperature, and with any quantity where the
  question asks "how much" or "how many". "A year" isn't read as a quantity, since its unit isn't
  listed, and nor is "for days". Other quantities can still move, as in "12 lb turkey" and "turkey
  is 12 lb".
- **"How many days can I"** isn't "how many days should I", and likewise for other units of time.
  Nothing can stand between, so "how many more days can I" still matches its "should I".
- **"A2 milk"** isn't "2 milk". With a space, the "a" is a filler.

The broker has no grammar, so questions are kept apart only as far as the lists and those rules go.
Some pairs match that a person could tell apart:
- A name that starts with an action or a state, and isn't listed: "a roasting chicken" and "roast a
  chicken".
- Words that can be read two ways: "is butter oil?" and "what is butter oil?", or "left over 2
  hours" and "leftover 2 hours".
- One of something and some of it: "an egg" and "eggs", or "a 3 lb chicken" and "3 lb of chicken".

`REJECT` is the way out. Each wording has its own ticket, so a cook can reject a match even with
another question of their own.

## Standing answers
A standing question outlasts its cooks. A new ask that reads the same as its first wording, or a
taught one, joins it ahead of any open question, unless that cook has rejected it.

A question that isn't standing is forgotten when its last cook leaves, which may be as soon as their
answer comes. So to be sure of keeping one, give the answer with `KEEP`:

    ann> ASK How do I thaw a turkey?
    ann< OK opened t1 q1 1 How do I thaw a turkey?
    eve> KEEP q1 In the fridge.
    eve< OK kept 1
    ann< ANSWER q1 v1 In the fridge.
    ann> QUIT
    ann< OK bye
    cat> ASK Best way to thaw a turkey
    cat< OK answered t2 q1 1 How do I thaw a turkey?
    cat< ANSWER q1 v1 In the fridge.

That does both or neither. `ANSWER`'s refusals come first, so a question that has an answer gets
`already-answered`. After `apart`, `conflict` or `not-saved`, it's still open, and `ANSWER` works.

A question that was opened `apart` can't be kept or taught to another (`apart`), and no wording can
lead to two standing questions (`conflict`). `TEACH` gets `differs` unless the two first wordings
have the same listed ingredients, quantities and negations. With two ingredients, two quantities or
a negation, those have to be in the same order too.
- A listed unit is part of a quantity if it follows the number with at most one word between, as in
  "2 more hours", "5,5 kg" and "an extra day". So is the C or F in "deg. C", ºC and ℃. Any other
  unit is the expert's to judge, as in "2 or so hours", "another hour" and "2 years".
- A listed ingredient with "'s" after it is that ingredient. Only `TEACH` reads it so, and
  "turkey's" doesn't match "turkey" by itself.

**Other words are for the expert to judge.** `TEACH` accepts "thaw" for "roast", "frozen" for
"fresh", "is it OK not to" for "shouldn't I", "under 12 lb" for "over 12 lb", "per kg" for "per lb",
and one food that isn't in src/words/ingredients.txt for another. Every later cook who uses that
wording then gets the answer. To take back its wordings, `DROP` the question while a cook still
follows it, and `KEEP` it again.

With `DATA`, standing questions survive a stop or a crash, with their numbers, wordings, answers and
versions. Each change is saved before its `OK`, and before any cook hears of it. If that fails, the
expert gets `not-saved`, and cooks are still served. The folder is created if it's missing, and only
one server can use it at a time. Each question is a file, such as q1.standing. If one can't be read,
the server names it and doesn't start. Restore that file, or remove it to give up that question.
A saved taught wording that would now get `differs` is left out and named in the log. Its question
stays standing, with its answer and its other wordings.

## Known bugs
REVIEWS.md has the steps for these, as its bugs 3, 4 and 9. Its others are fixed.
- `TEACH` misses some different numbers: "two hundred" for "two", "a hundred cookies" for "cookies",
  "2 3-lb" for "2-3 lb", and numbers in full-width digits.
- If the `DATA` folder is replaced while a server runs, a second server can start on it, and one may
  overwrite what the other keeps.
- A disk that stalls as a save renames its file holds up every cook and expert until it's done.

## What's proved, and what's only tested
The *desk* is the part of the server that holds the cooks, tickets and questions. These are proved:
- **Matching.** Only an expert's merge, or a wording that an expert taught, can put a cook with a
  question that was read as a different meaning. The reply to an ask names the question that it's
  with. A new ask that gets no standing answer joins the open question that was read the same,
  unless that one is `apart` or the cook has rejected it.
- **Standing answers.** Up to the limit of 100, a new ask gets one just when it was read the same as
  one of that question's wordings, and the cook has never rejected that question. The ask was read
  the same as the first wording, or passes `TEACH`'s comparison with it. No ask leads to two
  standing questions. The reply has the current answer, which only a correction changes.
- **Keeping.** Either form of `KEEP` succeeds only by making its question standing, even if its
  cooks have all left during the save. It stays standing until it's dropped, and its cooks go on
  following it after that.
- **Saving comes first.** A keep, a drop, a new taught wording or a correction to a question that's
  found to be standing is made only after its save has reported success. For `KEEP` with a text,
  that save is given the very text that the cooks then get. That a change survives a restart is only
  tested.
- **Word order.** Sorting what was read into a standard order never drops or adds an ingredient, a
  quantity or a negation. Nothing is sorted in a question with a negation, a number with no unit,
  two ingredients or two amounts. Nor is it with an amount that was read as a time or a temperature,
  or one that goes with what was read as "how much". Which those are is only tested. Reducing or
  multiplying a fraction never rounds it.
- **Counts.** Each waiting count is the number of different connected cooks who follow that
  question. After a merge, those are the cooks who followed either one.
- **The board.** It has the most cooks first, and then the oldest ticket, with no question twice. An
  open question is left off only if the board is full, and it would come ahead of nothing there.
- **Answers.** The desk accepts an answer to any open question, and a correction while any cook who
  had the answer is connected. (Correcting a standing answer can still get `not-saved`.) Each is
  queued once for every cook who follows the question, and for nobody else. No command gives a cook
  an answer, or changes one, without queuing it for them or putting it in the reply to their ask.
  The exception is a cook with 1000 notices waiting, who is marked to be disconnected instead.
- **Mail.** What's queued for a connected cook stays, in order, until it's handed to their
  connection, once. Only an expert's command queues anything. A cook who has had an answer goes on
  following that question until they disconnect.
- **Tickets.** A connected cook keeps every ticket, for the same words, through any merge or other
  command. An ask's ticket is always for its very words, and asking moves no other ticket. A cook
  who repeats words that they're waiting on gets that ticket back. A new ticket is behind all the
  others. Apart from `full`, one is refused just when the cook is at their limit of 20 or 100.
- **Rejections.** A cook can always reject a ticket, unless they hold it as its question's opener,
  and then the question is in their very words. The ticket leaves that question for a different open
  one with its own meaning, and the cook isn't matched automatically with a question of that meaning
  that they've rejected.
- **Other cooks.** No cook's asking, rejecting or leaving changes another's questions or tickets.
  No command takes a cook off the desk, other than their own leaving.
- **Experts.** A connection can answer, correct, merge, keep, teach or drop only after the token
  check has accepted it. That check is the server library's.

The proofs start from a question that has been read, or a command that has reached the desk. They
stop at a cook's queue, and short of the disk. These are only tested:
- Reading words, numbers and units into terms, and storing those as a meaning. So that different
  ingredients, quantities and negations are *read* as different rests on tests: src/matching.tests
  draws questions, src/vocabulary.tests tries each listed word in a name or a plural, and
  src/meaning.tests has words that can be read in two ways. "What matches" says what can still be
  misread.
- That a temperature to cook to isn't one to cook at, that a closing "in", "on" or "to" counts
  (src/matching.tests), and that "how long can I" isn't "how long should I" (src/vocabulary.tests).
  Those two files also have "is it OK not to", "how many days can I" and "A2".
- That `TEACH`'s comparison tells ingredients, quantities and negations apart (src/details.tests),
  with or without "'s" (src/vocabulary.tests). "Known bugs" has some that it misses.
- That a save goes to `DATA` at all, reports a failed write, and holds the right answer and taught
  wordings. So these rest on tests: that what's saved is what cooks were told, through crashes, a
  failing disk and experts who act during a save (src/scenes/), and that a file is loaded as it
  was written, less any wording that now differs, or refused if it's damaged (src/shelf.tests).
- That a question whose cooks all left during its save is kept with the right answer.
- The word lists. src/vocabulary.tests has a second copy of each synonym, filler, link, negation,
  unit and solid, so a change to one of those has to be made in both places.
- That the limits are 20 and 100, that cooks who reject a merge get back together, when `KEEP` and
  `TEACH` are refused, the count in an expert's `OK`, and `SHOW`, `ANSWERED` and `KEPT`.
  src/broker.tests compares the broker with a plain model, and src/scenes/ has the rest.
- Everything on a connection: parsing, passing each command on to the desk, writing replies, waking
  a cook and sending what was queued, noticing that a cook has gone, `try-later`, keeping tokens out
  of the log, and clients that act at once (src/scenes/).
- Size. test/holiday_rush.py runs the built program with a crowd, at the largest sizes.
  test/full_house.py runs it out of memory and out of connections, and sees that experts still get
  in. test/full_memory.py fills memory in several ways, including with cooks who don't read, and
  tries every listing. test/large_desk.py tries their listings on 700,000 questions.
  test/standing_answers.py keeps 1000 of the longest in each way, and teaches as many, on a real
  disk, and kills the server.

`TEACH`'s comparison is run on each wording as it's taught or loaded. None of the other rules is
checked at run time.

## The code
- **tokens**, **vocabulary**, **numbers**, **amounts**, **terms**, **prepositions**, **fillers** and
  **meaning** read a question. For `TEACH`, **respelling** finds more in one, and **details**
  compares two.
- **question**, **standing** and **desk** have the rules, **mail** has each cook's outbox, and
  **board** has what experts see. **broker** joins them as the state that connections share.
- **keeper** makes the experts' changes, and saves them first in the files that **shelf** looks after.
- **protocol** reads and writes lines, **talk** runs a connection, and **watch** pushes the board.
