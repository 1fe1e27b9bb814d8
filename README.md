# Asked Once, Answered to All

Before a big holiday, a cooking help desk gets the same questions hundreds of times. This server,
the *broker*, lets an expert answer each of them once. Cooks send it their questions over TCP, and
it puts together the ones that mean the same. Experts see which have the most cooks waiting, and
each answer is copied to everyone who asked. An expert can also make an answer *standing*, and then
later cooks get it at once.

## Running it
Build the server and start it:

    stet build
    EXPERTS=eve:change-this-to-a-random-token DATA=data tmp/main --listen 127.0.0.1:7000

`EXPERTS` says who can sign in as an expert, and is a comma-separated list of `name:token`. `DATA`
is the folder where standing answers are saved, and without it nothing is. Everything else is only
kept in memory. There's no TLS, so put a TLS proxy in front of the server if experts connect over a
network that you don't trust.

Now open three terminals, for the cooks Ann and Bob and the expert Eve, and connect each with a line
client such as `nc 127.0.0.1 7000`. Below, `ann>` marks a line to type in Ann's terminal, and `ann<`
marks one that comes back. The numbers are those of a new server with an empty folder.

Ann and Bob ask the same thing in different words, so they share q1. Bob's larger turkey is another
question.

    ann> COOK
    ann< OK cook
    ann> ASK How long do I roast a 12 lb turkey?
    ann< OK opened t1 q1 1 How long do I roast a 12 lb turkey?
    bob> COOK
    bob< OK cook
    bob> ASK Roasting time for a twelve-pound turkey
    bob< OK matched t2 q1 2 How long do I roast a 12 lb turkey?
    bob> ASK Roasting time for a 14 lb turkey
    bob< OK opened t3 q2 1 Roasting time for a 14 lb turkey

Eve sees that two cooks are waiting for q1, and answers them both.

    eve> EXPERT change-this-to-a-random-token
    eve< OK expert eve
    eve> TOP
    eve< OK 2
    eve< q1 2 t1 open How long do I roast a 12 lb turkey?
    eve< q2 1 t3 open Roasting time for a 14 lb turkey
    eve> ANSWER q1 About 2 hours at 325F.
    eve< OK 2
    ann< ANSWER q1 v1 About 2 hours at 325F.
    bob< ANSWER q1 v1 About 2 hours at 325F.

Bob decides that his question was different, so he rejects the match and keeps his place in line. He
had the answer, so he still gets its correction.

    bob> REJECT t2
    bob< OK opened t2 q3 1 Roasting time for a twelve-pound turkey
    eve> CORRECT q1 About 3 hours at 325F.
    eve< OK 2
    ann< CORRECTION q1 v2 About 3 hours at 325F.
    bob< CORRECTION q1 v2 About 3 hours at 325F.

Eve makes her next answer standing, so Bob gets it without waiting, even after Ann has left.

    ann> ASK How do I thaw a turkey?
    ann< OK opened t4 q4 1 How do I thaw a turkey?
    eve> KEEP q4 In the fridge.
    eve< OK kept 1
    ann< ANSWER q4 v1 In the fridge.
    ann> QUIT
    ann< OK bye
    bob> ASK Best way to thaw a turkey
    bob< OK answered t5 q4 1 How do I thaw a turkey?
    bob< ANSWER q4 v1 In the fridge.

## The protocol
Lines are UTF-8. The first is `COOK` or `EXPERT token`, and `QUIT` is the last. Each command gets
`OK …` or `ERR reason`, and `OK n` from a listing is followed by n lines. A ticket (`t2`) is one
cook's place in line, and a question (`q1`) is what they share with others. An answer's version
(`v1`) goes up with each correction.

| A cook sends | The reply |
|-|-|
| `ASK text` | `OK how ticket question waiting wording`, where how is `opened`, `matched`, `merged` or `answered`. After `answered` comes the `ANSWER` |
| `REJECT ticket` | The same, for the open question that the ticket has moved to |

Between replies, a cook may be sent `ANSWER question version text`,
`CORRECTION question version text` or `MERGED from into wording`.

| An expert sends | The reply |
|-|-|
| `TOP [n]` | A listing of `question waiting oldest-ticket status wording`. The status is `open`, or `apart` if its cook rejected a question that looked the same |
| `WATCH [n]` | `OK watching`, and then `BOARD n` with those rows whenever they change, at most once a second |
| `UNWATCH` | `OK unwatched` |
| `SHOW question` | A listing of `question wording`, any `answer version text`, `asked count wording` for its 100 commonest wordings, and `taught wording` for each taught one, oldest first |
| `ANSWERED [n]` | A listing of `question recipients version wording`, newest question first |
| `ANSWER question text` | `OK` and the number of cooks who were told |
| `CORRECT question text` | The same |
| `MERGE from into` | The same. `from` has to be open. If `into` has an answer, the moved cooks get it |
| `KEEP question` | `OK kept`. The question has to be answered, and is now standing |
| `KEEP question text` | `OK kept` and the number of cooks who were told. The question has to be open, and is now answered and standing |
| `TEACH from into` | As for `MERGE`. `into` has to be standing, and learns `from`'s first wording |
| `DROP question` | `OK dropped`. It loses its taught wordings, and is an ordinary answered question |
| `KEPT [n]` | `ANSWERED`, for standing questions alone |

A listing has up to 10 rows, or n, which is at most 1000. A question can have 500 bytes and an
answer 2000, and a cook can't ask more while they're waiting on 20 tickets. Asking in exactly the
same words again gives the ticket that's waiting, and any other wording gives a new one. An ask that
a standing question answers always gets a new ticket, outside the 20, and a connection can make 100
of those.

The reasons for an `ERR` are `bad-command`, `bad-text`, `too-long`, `no-question`, `too-many`,
`full`, `no-such-ticket`, `not-a-match`, `no-such-question`, `already-answered`, `not-answered`,
`same-question`, `not-standing`, `apart`, `differs`, `conflict`, `not-saved`, `bad-token` and
`try-later`. An error closes the connection only on its first line. The server may also close it
after `BYE full`, `BYE shutting-down` or `BYE too-slow`. A stop can drop answers that were still
queued, even though the expert got `OK`.

When memory is nearly used up, new cooks and new asks get `full`, and an expert's listings still
give their rows. Answers, corrections and rejections are never refused for memory, so enough of
those can still use up the rest. Once a cook's unread replies have filled their connection, their
next commands wait, and they're disconnected if they read nothing for a minute.

## What matches
Two questions match only if they're equal once filler words are dropped, synonyms are given one name
and quantities are converted exactly. A word that isn't in the lists has to be in both. Word order
counts, except in a question with just one ingredient that can only be read one way. So the broker
errs toward keeping questions apart, and an expert merges the rest. The lists are in src/words/, and
are built into the program. NOTES.md says where a filler, a small word such as "to", a plural or a
hyphen still counts.

These differences count too, though each has a limit:
- **"Is it OK not to"**, "can I not" and "shouldn't I" are three questions. The phrase has to be
  right before "not" or "to not", so "is it OK for me not to" still matches "shouldn't I".
- **Word order** always counts with a time or a temperature, and with any quantity where the
  question asks "how much" or "how many". "A year" isn't read as a quantity, since its unit isn't
  listed, and nor is "for days". Other quantities can still move, as in "12 lb turkey" and "turkey
  is 12 lb".
- **"How many days can I"** isn't "how many days should I", and likewise for other units of time.
  Nothing can stand between, so "how many more days can I" still matches its "should I".
- **"A2 milk"** isn't "2 milk". With a space, the "a" is a filler.

The broker has no grammar, so questions are kept apart only as far as the lists and those rules go.
Some pairs match that a person could tell apart:
- A name that starts with an action or a state, and isn't listed: "a roasting chicken" and "roast a
  chicken".
- Words that can be read two ways: "is butter oil?" and "what is butter oil?", or "left over 2
  hours" and "leftover 2 hours".
- One of something and some of it: "an egg" and "eggs", or "a 3 lb chicken" and "3 lb of chicken".

`REJECT` is the way out. Each wording has its own ticket, so a cook can reject a match even with
another question of their own.

## Standing answers
A standing question outlasts its cooks. A new ask that reads the same as its first wording, or as
one that it has been taught, joins it ahead of any open question, unless that cook has rejected it.

A question that isn't standing is forgotten, with any answer, when its last cook leaves. That may be
as soon as their answer comes, so to be sure of keeping one, give the answer with `KEEP`. That
answers and keeps the question, or does neither. `ANSWER`'s refusals come first, so a question that
has an answer gets `already-answered`. After `apart`, `conflict` or `not-saved`, it's still open,
its cooks have been sent nothing, and `ANSWER` works.

A question that was opened `apart` can't be kept or taught to another (`apart`), and no wording can
lead to two standing questions (`conflict`).

### What `TEACH` refuses
`TEACH` gets `differs` unless the two first wordings have the same listed ingredients, quantities
and negations. With two ingredients, two quantities or a negation, those have to be in the same
order too.
- A listed unit is part of a quantity if it follows the number with at most one word between, as in
  "2 more hours", "5,5 kg" and "an extra day". So is the C or F in "deg. C", ºC and ℃. Any other
  unit is the expert's to judge, as in "2 or so hours", "another hour" and "2 years".
- A listed ingredient with "'s" after it is that ingredient. Only `TEACH` reads it so, and
  "turkey's" doesn't match "turkey" by itself.

**Other words are for the expert to judge.** `TEACH` accepts "thaw" for "roast", "frozen" for
"fresh", "is it OK not to" for "shouldn't I", "under 12 lb" for "over 12 lb", "per kg" for "per lb",
and one food that isn't in src/words/ingredients.txt for another. Every later cook who uses that
wording then gets the answer. To take back its wordings, `DROP` the question while a cook still
follows it, and `KEEP` it again.

### What is saved
With `DATA`, standing questions survive a stop or a crash, with their numbers, wordings, answers and
versions. Each change is saved before its `OK`, and before any cook hears of it. If that fails, the
expert gets `not-saved`, and cooks are still served. The folder is created if it's missing, and only
one server can use it at a time. Each question is a file, such as q1.standing. If one can't be read,
the server names it and doesn't start. Restore that file, or remove it to give up that question. A
saved taught wording that would now get `differs` is left out, and is named in the log at each start
until its question is next saved. The question stays standing, with its answer and its other
wordings.

## Known bugs
- **`TEACH` accepts some wordings with a different number,** where it should say `differs`. Later
  cooks who use such a wording then get the answer for the wrong quantity. It takes "for two hundred
  people" for "for two people", "a hundred cookies" for "cookies", "2 3-lb chickens" for "2-3 lb
  chickens", and one number in full-width digits for another, such as "２０ lb" for "１２ lb".
- **Replacing the `DATA` folder while a server runs can lose a standing answer.** If the folder is
  moved away and a copy is put in its place, a second server can start on the copy. Both then save
  there, so if each keeps a question with the same number, one overwrites the other.
- **A disk that stalls at the wrong moment holds everyone up.** A save ends by renaming its file. If
  the disk hangs during that rename, no cook or expert is served until it's done. A slow write or
  sync holds up no cook.

## What's proved, and what's only tested
`stet prove --thorough` proves the first list below for every input, and
`stet test --thorough --scripts` runs the tests. The proofs begin once a question's words have been
read. They end when a message is queued for a cook, or a change is handed over to be saved.

These are proved:
- **Matching.** A cook is only put with a question that was read the same as theirs, unless an
  expert merged the two or taught that wording. A new ask joins the open question that was read the
  same, unless it gets a standing answer, or that question is `apart` or one that the cook has
  rejected.
- **Word order.** Putting what was read into a standard order never drops or adds an ingredient, a
  quantity or a negation. Nothing is reordered if it was read as having a negation, a bare number,
  two ingredients, two amounts, a time, a temperature, or an amount with "how much". Reducing or
  multiplying a fraction never rounds it.
- **The board.** Each waiting count is the number of different connected cooks who follow that
  question, even after merges. The board has the open questions with the most cooks, each once, and
  the oldest ticket comes first among equals.
- **Answers.** Any open question can be answered. Unless a save fails, its answer can be corrected
  while a cook who had it is connected. Each answer or correction is queued once for every cook who
  follows the question, and for nobody else, and stays in order until it's handed to their
  connection. A cook who already has 1000 queued is marked to be disconnected instead.
- **Tickets.** A connected cook keeps every ticket, for the very words that they asked. Repeating
  words that they're waiting on gives that ticket back, and a new ticket is behind all the others.
  Apart from `full`, an ask is refused only at the cook's limit. No cook's asking, rejecting or
  leaving changes another's questions or tickets.
- **Rejections.** A cook can reject any of their tickets, unless it opened the question that it's
  with. The ticket moves to another open question that was read as its words were. If the rejected
  question was read that way too, the cook is never automatically matched with it again.
- **Standing answers.** Up to their limit, a cook's new ask gets a standing answer just when it was
  read the same as one of that question's wordings, and they have never rejected that question. The
  answer is the latest one, and no ask leads to two. Each taught wording is checked against the
  first as it's taught or loaded.
- **Keeping.** `KEEP` succeeds only by making its question standing, which it stays until it's
  dropped. A keep, a drop, a taught wording, or a correction to a question that's found to be
  standing, is made only after its save has reported success.
- **Experts.** Only a connection whose token the server library accepted can answer, correct, merge,
  keep, teach or drop.

These are only tested:
- **Reading a question.** That different ingredients, quantities and negations are read as different
  rests on tests, with thousands of generated questions and a second copy of the word lists. So do
  the other rules under "What matches", and whether `TEACH`'s check tells two wordings apart.
- **The disk.** Tests show that a save holds what the cooks were told, and survives a stop, a crash
  or a power loss. They also cover a failing disk, a damaged file, and clients who act or leave
  during a save.
- **Connections.** Reading commands, sending replies and queued messages, noticing that a cook has
  gone, and keeping tokens out of the log are tested on a simulated network. That includes clients
  who act at the same time, and the example above.
- **The smaller rules.** These include the limits of 20 and 100, when `KEEP` and `TEACH` are
  refused, that cooks who reject a merge get back together, the count in an expert's `OK`, and what
  `SHOW`, `ANSWERED` and `KEPT` list.
- **Size.** The scripts in test/ run the built server with 900 cooks, with 700,000 questions and
  with 1000 of the longest standing answers. They also run it out of memory and out of connections.

## The code
The modules are in src/, and NOTES.md has the rules that they keep.
- **meaning** reads a question, with **tokens**, **vocabulary**, **numbers**, **amounts**,
  **terms**, **prepositions** and **fillers**, and **reading** packs the result. For `TEACH`,
  **respelling** finds more in a question, and **details** compares two.
- **desk** holds the cooks, tickets and questions, with **question** and **standing**, and its
  commands are in src/desk/. **mail** has each cook's outbox, and **board** has what experts see.
  **broker** joins them as the state that connections share.
- **keeper** makes the experts' changes, and saves them first in the files that **shelf** looks
  after.
- **talk** runs a connection, **protocol** parses and lays out its lines, **buffering** reads and
  sends them, and **watch** pushes the board.

The tests in src/scenes/ run the whole server, and src/broker.tests compares the broker with a plain
model. src/vocabulary.tests has the second copy of the word lists, so a change to a synonym, filler,
link, negation, unit or solid has to be made in both places.
