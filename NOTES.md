# Notes

## Rules that must always hold
1. I'm never put automatically with a question, open or standing, that differs from mine in an
   ingredient, a quantity or a negation. That includes a wording that was taught earlier, and that
   `TEACH` would now refuse. The rule goes as far as the word lists and the rules below do, and
   README.md gives that limit. Only an expert can put me with a question that they keep apart.
2. The number shown as waiting is the number of different connected cooks who follow that question,
   even after merges, and however many tickets each holds for it.
3. If I'm waiting for a question when it's answered, I get the answer, unless the server stops while
   it's still queued. I get it once, however many tickets I hold for that question.
4. If I got an answer and I'm still connected, I get every correction to it, once, even if I've
   rejected that match since or the question has been dropped.
5. Whenever my words are put with different words, even my own, I can reject that. I keep my ticket,
   which is my place in line, and I'm not automatically put back with that match or given that
   question's standing answer.
6. Only experts can answer, correct, merge, keep, teach or drop.
7. No ask leads to two standing questions.
8. A standing answer reaches me in its latest version. With `DATA` that holds after a restart too,
   since each change to a standing question is saved before its `OK`, and before any cook hears of
   it.
9. Once an expert gets `OK kept`, the question is standing, however soon its cooks leave.
10. When memory is nearly used up, an expert's listings still give their rows.

## Other rules
These add to what SPEC.md and README.md say.

### Cooks and tickets
- A cook is one connection. Someone who connects twice counts twice, and someone who reconnects is a
  new cook, with no places or corrections due.
- A cook who repeats the words of an ask that's waiting gets its ticket back even if a standing
  question reads the same. Spaces at either end don't count.
- A cook's other wordings are placed as any new ask is, so one may be `matched` with a question that
  they already follow, and none moves their other tickets. Each appears in `SHOW`, and counts toward
  their 20 while its question is open.
- A cook who has had all 100 standing answers can still ask whatever no standing question would
  answer for them. Rejecting one doesn't give it back.

### Answers and merges
- A question keeps its first wording after that cook leaves.
- An answered question isn't a match unless it's standing. An expert can reuse any answer by merging
  a new question into the answered one.
- Each merge or ask that reaches an answered question sends its `ANSWER`, even to a cook who has had
  it.
- Experts may merge questions that differ in any way, and each cook who is moved can reject that.
- Only `TEACH` is remembered. After a `MERGE`, the next cook to use the merged wording opens a new
  question.

### Rejections
- The cook who opened a question can't reject it, unless an expert has merged it into another.
- A match can be rejected after its answer, and even by a cook who is waiting on 20 tickets. The
  ticket then counts toward the 20 again.
- Rejecting a question with the same meaning gives the cook one of their own, which nobody joins
  automatically, since their words must say something that the broker missed. While the rejected
  question is open, anything else that they ask with its meaning is kept apart too.
- Rejecting a question whose first wording has a different meaning, which only a merge or a taught
  wording leads to, matches the ask afresh among the open questions. So cooks who asked the same get
  back together.
- Once a cook has rejected a question, in any words, their asks are placed as if it weren't
  standing. That holds if it's kept later, or dropped and kept again.
- A rejection doesn't follow a question that's taught to another. If a cook rejects q2, and q2 is
  then taught to q1, their next ask with q2's meaning is answered by q1. They can reject that too.

### Keeping and saving
- Whatever follows the question in `KEEP` is its answer, even "q1".
- With `KEEP question text`, the question stays open until the save is done. The cooks who follow it
  then are the ones who are told and counted, including any who joined during the save.
- A cook who leaves while a `KEEP` or `TEACH` is being saved doesn't stop it, so the reply can be
  `OK kept 0` or `OK 0`. Another expert waits for a save only to change the questions in it, or to
  save something.
- Dropping a question that no cook follows forgets it at once.
- `not-saved` changes nothing. But if the disk fails both partway through a save and as that's being
  undone, a restart before the disk works again may find the change made.
- `KEEP` of a standing question doesn't write its file again if someone has removed it.
- An empty `DATA` is the same as none.
- After a restart, tickets start again at t1, and questions just above the highest standing one. So
  a number that wasn't standing can be used again.
- Saved wordings are read afresh at each start. One that would now get `conflict` stops the start,
  as a damaged file does.

### What `TEACH` compares
- An ingredient that's named twice is two ingredients, and "not", "no" and "without" are different
  negations.
- A minus sign or "minus", a mark for feet or inches, and a point that may be a decimal point are
  part of a quantity.
- Between a number and its unit, a filler counts as a word, punctuation as none, and "extra-large"
  as two. The number can be in any digits, or a word such as "third", "hundred", "dozen" or
  "couple".
- "A" is a number before one word and a single unit, as in "an extra hour" and "on a hot day". It
  isn't one before a plural, as in "a few hours".
- A listed unit with "'s" after it is that unit. The apostrophe can be straight or curly, as it can
  after an ingredient.
- "Oz" is a weight if either wording has only solid foods.
- A plural counts as it does in matching, except with just one ingredient and one quantity, where it
  counts only if both wordings have it after a bare number. So "6 eggs" is "eggs, 6", but isn't "a 6
  egg".
- What a filler says is for the expert to judge, even in "A2" or before "not".
- Wordings in which `TEACH` finds different details never match. So "on a hot day" doesn't match "on
  the hot day", and gets `differs` against it.

### Matching quantities
- "A cup" is one cup, but "an egg" isn't "1 egg".
- Units are converted only in a question with no bare number, since "1 to 2 lb" isn't "1 to 32 oz".
  Cups and spoons are American. Metric never matches imperial.
- "Oz" may be fluid ounces, so ounces match pounds only if every food in the question is in
  src/words/solids.txt. Any unlisted word may be a food.
- A point after a unit is a pause, so "12 lb. turkey" doesn't match "12 lb turkey".
- A numeral that could be read two ways, such as 1,000, 1.500 or 80/20, matches only its own
  spelling. So does "a third", unless it's "a third of" or "two and a third", and so does a number
  before "pound cake" or "cup cake".
- A bare C may be cups, so "4 C" matches neither 4°C nor 4 cups. Over 100, it's Celsius. Word order
  always counts with one, as it does with a temperature.
- After a quantity, an ingredient's plural counts: "4 cheese pies" isn't "a 4 cheese pie". So does
  the plural of a unit with no number: "for days" isn't "for the day".
- A hyphen after a number counts, unless it joins that number's own words or its unit. So "3-egg
  cake" isn't "3 egg cake", but "12-lb" is "12 lb". A long dash is a pause.
- A dash is a minus sign only with a space before it and none after. So "fridge - 5°C" matches
  neither -5°C nor 5°C.

### Matching names and small words
- A filler between two foods or unlisted words counts, so "brown the rice" isn't "brown rice", and
  "peel the apples" isn't "peel apples". It doesn't count beside a common word such as "use".
- Bake, boil, brine, fry, rinse, roast, smoke and wash are part of a name when they come right after
  a food, so "egg wash" isn't "wash eggs".
- A hyphen after "no" counts, so "no-egg noodles" isn't "no egg noodles", but "no-bake" is "no
  bake". "With no" is "without", except in such a name.
- A pause anywhere after a negation, or right after a bare number, counts. So do "in", "on", "and",
  and "to" before a quantity. A pause or "and" doesn't count at the end of the question.
- A closing "in", "on" or "to" counts, even before "please", "thanks" or another small word, as in
  "leave it in for". It isn't closing in "in it" or "to be".
- The temperature to cook something *to* is never the one to cook it *at*, wherever the "to" stands.
  So "to what temp do I cook it" matches "what temp do I cook it to". The "to" of a verb doesn't
  count, so "what temp to cook it" matches the "at" form.
- Seven phrases ask what's allowed: "can I", "can we", "can you", "could I", "is it ok", "is it
  okay" and "is it possible". They're fillers, except in the two places below.
- They ask for the limit right after "how long" or "how much time", which are the same, and right
  after "how many" and a unit of time, which is a listed one, or seconds, nights or years. There
  they match one another, and not "do I", "should I" or "to".
- Right before "not" or "to not", the three that begin with "is it" match only one another, and so
  do the other four. That holds after "how long" too, so "how long can I not" isn't "how long is it
  OK not to".

### Connections
- A question of nothing but filler words is refused, and so is any line with a control character
  other than a tab.
- Commands can be in either case. A client can be silent for as long as it likes after its first
  line, but for only a minute before that or in the middle of a line.
- A cook who closes their sending side has left, and is sent nothing more. A cook who is 1000
  notices behind is disconnected.
- The desk has no cap beyond memory and connections. Each connected cook counts as 64 KB of memory,
  besides their questions.
- Cooks can't have the last sixteenth of the connections, which are left for experts.
