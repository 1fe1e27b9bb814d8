# Notes

## Open questions about the spec
- **Is "a" a number for `TEACH`?** Since "a cup" is one cup, it's taken for one before a word and a
  single unit, so "an extra day" gets `differs` against "an extra hour". The price is that "on a hot
  day" has a quantity too, and doesn't match "on the hot day".
- **Which rule wins in "how long can I not"?** After "how long", "can I" matches "is it OK", and
  before "not" it doesn't. With both, they're kept apart.

## Rules that must always hold
1. I'm never put automatically with a question that differs from mine in an ingredient, a quantity
   or a negation. This goes as far as the word lists and the rules below do, and README.md gives
   that limit. Only an expert can put me with a question that those rules keep apart from mine.
2. The number shown as waiting is the number of different connected cooks who follow that question,
   even after merges.
3. If I'm waiting for a question when it's answered, I get the answer, once, unless the server stops
   while it's still queued.
4. If I got an answer and I'm still connected, I get every correction to it, even if I've rejected
   that match since.
5. If I reject a match, I keep my place in line, and I'm not put back there automatically.
6. Only experts can answer, correct, merge, keep, teach or drop, or answer and keep in one command.
7. However many tickets I hold for one question, I count once, and get its answer and each
   correction once. Each merge or ask that reaches an answered question sends its `ANSWER`, even if
   I've had it. That isn't a copy for each ticket.
8. Whenever my words are put with different words, even my own, I can reject that and keep my
   ticket.
9. I'm never automatically given a standing answer to a question that I've rejected, or that differs
   from mine in a listed ingredient, a quantity or a negation.
10. A standing answer reaches me in its latest version, even after a restart. While I'm connected I
    get each later correction once, even after a `DROP`.
11. No ask leads to two standing questions.
12. With `DATA`, each change to a standing question is saved before its `OK`, and before any cook
    hears of it.
13. Once I get `OK kept`, the question is standing, however soon its cooks leave.
14. No wording that `TEACH` would now refuse leads to a standing answer, even if it was taught
    before.
15. When memory is nearly used up, an expert's listings still give their rows.

## Other rules
- A cook is one connection. Someone who connects twice counts twice, and someone who reconnects is a
  new cook, with no places or corrections due.
- A cook's place is the ticket that they got when they asked. A cook who rejects a match keeps it,
  but no longer has the crowd that they left behind them.
- Experts may merge questions that differ in any way. Each cook who is moved is told, and can reject
  it.
- An answered question isn't a match unless it's standing. An expert can reuse any answer by merging
  a new question into the answered one.
- The desk has no cap beyond memory and connections.
- An ask gets an existing ticket back only if its text is exactly that of an ask that the cook is
  still waiting on, even if a standing question reads the same. Spaces at either end don't count.
- Any other wording gets a new ticket, which appears in `SHOW`, and counts toward the cook's 20 while
  its question is open. It's placed as any new ask is, so it may be `matched` with a question that
  the cook already follows. Their other tickets stay where they are.
- Rejecting a standing answer doesn't give back one of the connection's 100. A cook who has had all
  100 can still ask whatever no standing question would answer for them.
- The cook who opened a question can't reject it, unless an expert has merged it into another.
- Rejecting a question whose first wording has a different meaning, which only an expert's merge or
  a taught wording leads to, matches the ask afresh among the open questions. So cooks who asked the
  same get back together.
- Rejecting a question with the same meaning gives the cook one of their own, which nobody joins
  automatically. Their words must say something that the broker missed.
- While that question is open, anything else that the cook asks with its meaning is kept apart too.
- A match can be rejected after its answer, and even by a cook who is waiting on 20 tickets.
- Once a cook has rejected a question, in any words, their asks are placed as if it weren't standing.
  That holds if it's kept later, or dropped and kept again.
- A rejection doesn't follow a question that's taught to another. If a cook rejects q2, and q2 is
  then taught to q1, their next ask with q2's meaning is answered by q1. They can reject that too.
- A plain `MERGE` isn't remembered: the next cook to use the merged wording opens a new question.
- A question keeps its first wording after that cook leaves. Unless it's standing, it's forgotten,
  with any answer, when its last cook leaves, and then `CORRECT` gets `no-such-question`. Dropping
  one that no cook follows forgets it at once.
- For `TEACH`, an ingredient that's named twice is two ingredients, and "not", "no" and "without" are
  different negations. A minus sign or "minus", a mark for feet or inches, and a point that may be a
  decimal point are part of a quantity.
- For `TEACH`, a listed unit is part of a quantity if it comes after the number with at most one
  word between, so "2 more hours" is "2 hours". So is the C or F in "deg. C", ºC, ℃ and their like.
  Any other unit is the expert's to judge.
- In that count, a filler is a word, punctuation is none, and "extra-large" is two. The number can
  be in any digits, or a word such as "third", "hundred", "dozen" or "couple". "A" is one in "an
  extra hour", but not before a plural, as in "a few hours".
- Wordings in which `TEACH` finds different details never match (rule 14). So "an extra hour"
  doesn't match "the extra hour".
- For `TEACH`, a listed ingredient or unit with "'s" after it, in a straight or curly apostrophe, is
  that ingredient or unit. In matching, "turkey's" isn't "turkey".
- For `TEACH`, "over" and "under" aren't part of a quantity. They're for the expert to judge.
- For `TEACH`, "oz" is a weight if either wording has only solid foods. A plural counts as it does in
  matching, except with just one ingredient and one quantity, where it counts only if both wordings
  have it after a bare number. So "6 eggs" is "eggs, 6", but isn't "a 6 egg".
- `not-saved` changes nothing. But if the disk fails both partway through a save and as that's being
  undone, a restart before the disk works again may find the change made.
- `KEEP question text` answers and keeps, or does neither. Its refusals are `ANSWER`'s, and then
  `apart`, `conflict` (rule 11) and `not-saved` (rule 12). After any of those three, the question is
  still open, and its cooks have been sent nothing.
- Its question stays open until the save is done. The cooks who follow it then are the ones who are
  told and counted, including any who joined during the save.
- A cook who leaves while a `KEEP` or `TEACH` is being saved doesn't stop it, so the reply can be
  `OK kept 0` or `OK 0`. Another expert waits for a save only to change the questions in it, or to
  save something.
- Whatever follows the question in `KEEP` is its answer, even "q1". `KEEP` of a standing question
  doesn't write its file again if someone has removed it. An empty `DATA` is the same as none.
- After a restart, tickets start again at t1, and questions just above the highest standing one. So a
  number that wasn't standing can be used again.
- Saved wordings are read afresh at each start. A taught one that would now get `differs` is left
  out, and named in the log at each start until its question is next saved. One that would get
  `conflict` is data that can't be read.
- "A cup" is one cup, but "an egg" is the same as "eggs", and not the same as "1 egg".
- An "a" that's joined to a digit after it counts, so "A2 milk" isn't "2 milk". `TEACH` leaves that
  to the expert.
- Units are converted only where that's exact, and only in a question with no bare number, since
  "1 to 2 lb" isn't "1 to 32 oz". Cups and spoons are American. Metric never matches imperial.
- "Oz" may be fluid ounces, so ounces match pounds only if every food in the question is in
  src/words/solids.txt. Any unlisted word may be a food.
- Word order counts in any question with a time or a temperature as a quantity, which includes a
  bare C. It counts too where a question with any quantity asks "how much" or "how many". "How much
  time" is "how long".
- A point after a unit is a pause, so "12 lb. turkey" doesn't match "12 lb turkey".
- A numeral that could be read two ways, such as 1,000, 1.500 or 80/20, matches only its own
  spelling.
- So does "a third", unless it's "a third of" or "two and a third", and a number before "pound cake"
  or "cup cake".
- A bare C may be cups, so "4 C" matches neither 4°C nor 4 cups. Over 100, it's Celsius.
- After a quantity, an ingredient's plural counts: "4 cheese pies" isn't "a 4 cheese pie". So does
  the plural of a unit with no number: "for days" isn't "for the day".
- A hyphen after a number counts, unless it joins that number's own words or its unit. So "3-egg
  cake" isn't "3 egg cake", but "12-lb" is "12 lb". A long dash is a pause.
- A hyphen after "no" counts too, so "no-egg noodles" isn't "no egg noodles", but "no-bake" is "no
  bake". "With no" is "without", except in such a name.
- A dash is a minus sign only with a space before it and none after. So "fridge - 5°C" matches
  neither -5°C nor 5°C.
- A filler between two foods or unlisted words counts, so "brown the rice" isn't "brown rice", and
  "peel the apples" isn't "peel apples". It doesn't count beside a common word such as "use".
- Bake, boil, brine, fry, rinse, roast, smoke and wash are part of a name when they come right after
  a food, so "egg wash" isn't "wash eggs".
- A pause anywhere after a negation, or right after a bare number, counts. So do "in", "on", "and",
  and "to" before a quantity. A pause or "and" doesn't count at the end of the question.
- A closing "in", "on" or "to" counts, even before "please", "thanks" or another small word, as in
  "leave it in for". It isn't closing in "in it" or "to be".
- The temperature to cook something *to* is never the one to cook it *at*, wherever the "to" stands.
  So "to what temp do I cook it" matches "what temp do I cook it to". The "to" of a verb doesn't
  count, so "what temp to cook it" matches the "at" form.
- Right after "how long" or "how much time", the phrases "can I", "can we", "can you", "could I",
  "is it ok", "is it okay" and "is it possible" ask for the limit. There they match one another, and
  not "do I", "should I" or "to". The same goes right after "how many" and a unit of time, which is
  a listed one, or seconds, nights or years.
- Right before "not" or "to not", "is it ok", "is it okay" and "is it possible" match only one
  another, and so do "can I", "can we", "can you" and "could I". That holds after "how long" too.
  `TEACH` leaves this to the expert. Anywhere else, those seven phrases are fillers.
- A question of nothing but filler words is refused, and so is any line with a control character
  other than a tab.
- Commands can be in either case. A client can be silent for as long as it likes after its first
  line, but for only a minute before that or in the middle of a line.
- A cook who closes their sending side has left. A cook who is 1000 notices behind, or who reads
  nothing for a minute while there's something to send, is disconnected.
- When memory is nearly used up, new cooks and new asks get `full`, and experts can carry on.
  Each connected cook counts as 64 KB toward that, besides their questions. Once a cook's unread
  replies have filled their connection, their next commands wait until they read.
- Cooks can't have the last sixteenth of the connections, which are left for experts.
