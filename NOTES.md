# Notes

## Open questions about the spec
- **Should a merge repeat an answer that the cook has had?** It does. If an expert merges a cook's
  open question into an answered one that they already follow, they get `MERGED` and that `ANSWER`
  again, as the answer to the question that they were waiting on (rule 3). Rule 7 is taken to forbid
  a copy for each ticket, and not this. The alternative is to send them just `MERGED`.
- **Does "how much time can I" ask for the limit?** No: only the words "how long" make "can I"
  count, so it matches "how long should I". The alternative is to list it with "how long can I" in
  src/words/synonyms.txt.

## Rules that must always hold
1. I'm never put automatically with a question that differs from mine in an ingredient, a quantity
   or a negation. This goes as far as the word lists and the rules below do, and README.md gives
   that limit.
2. The number shown as waiting is the number of different connected cooks who follow that question,
   even after merges.
3. If I'm waiting for a question when it's answered, I get the answer, once.
4. If I got an answer and I'm still connected, I get every correction to it, even if I've rejected
   that match since.
5. If I reject a match, I keep my place in line, and I'm not put back there automatically.
6. Only experts can answer, correct or merge.
7. However many tickets I hold for one question, I count once, and get its answer and each
   correction once.
8. Whenever my words are put with different words, even my own, I can reject that and keep my
   ticket.

## Other rules
- A cook is one connection. Someone who connects twice counts twice, and someone who reconnects is a
  new cook, with no places or corrections due.
- A cook's place is the ticket that they got when they asked. A cook who rejects a match keeps it,
  but no longer has the crowd that they left behind them.
- Experts may merge questions that differ in any way. Each cook who is moved is told, and can reject
  it.
- An answered question isn't a match. An expert can reuse an answer by merging a new question into
  the answered one.
- The desk has no cap beyond memory and connections.
- An ask gets an existing ticket back only if its text is exactly that of an ask that the cook is
  still waiting on. Spaces at either end don't count.
- Any other wording gets a new ticket, which counts toward the cook's 20 and appears in `SHOW`. It's
  placed as any new ask is, so it may be `matched` with a question that the cook already follows.
  Their other tickets stay where they are.
- The cook who opened a question can't reject it, unless an expert has merged it into another.
- Rejecting a question with a different meaning, which only an expert's merge leads to, matches the
  ask afresh, so cooks who asked the same get back together.
- Rejecting a question with the same meaning gives the cook one of their own, which nobody joins
  automatically. Their words must say something that the broker missed.
- While that question is open, anything else that the cook asks with its meaning is kept apart too.
- A match can be rejected after its answer, and even by a cook who is waiting on 20 tickets.
- An expert's merge isn't remembered: the next cook to use the merged wording opens a new question.
- A question keeps its first wording after that cook leaves. It's forgotten, with any answer, when
  its last cook leaves, and then `CORRECT` gets `no-such-question`.
- "A cup" is one cup, but "an egg" is the same as "eggs", and not the same as "1 egg".
- Units are converted only where that's exact, and only in a question with no bare number, since
  "1 to 2 lb" isn't "1 to 32 oz". Cups and spoons are American. Metric never matches imperial.
- "Oz" may be fluid ounces, so ounces match pounds only if every food in the question is in
  src/words/solids.txt. Any unlisted word may be a food.
- A numeral that could be read two ways, such as 1,000, 1.500 or 80/20, matches only its own
  spelling.
- So does "a third", unless it's "a third of" or "two and a third", and a number before "pound cake"
  or "cup cake".
- A bare C may be cups, so "4 C" matches neither 4°C nor 4 cups. Over 100, it's Celsius.
- After a quantity, an ingredient's plural counts: "4 cheese pies" isn't "a 4 cheese pie". So does
  the plural of a unit with no number: "for days" isn't "for the day".
- A hyphen after a number counts, unless it joins that number's own words or its unit. So "3-egg
  cake" isn't "3 egg cake", but "12-lb" is "12 lb". A long dash is a pause.
- A hyphen after "no" counts too, so "no-egg noodles" isn't "no egg noodles", but "no-bake" is "no
  bake". "With no" is "without", except in such a name.
- A dash is a minus sign only with a space before it and none after. So "fridge - 5°C" matches
  neither -5°C nor 5°C.
- A filler between two foods or unlisted words counts, so "brown the rice" isn't "brown rice", and
  "peel the apples" isn't "peel apples". It doesn't count beside a common word such as "use".
- Bake, boil, brine, fry, rinse, roast, smoke and wash are part of a name when they come right after
  a food, so "egg wash" isn't "wash eggs".
- A pause anywhere after a negation, or right after a bare number, counts. So do "in", "on", "and",
  and "to" before a quantity. A pause or "and" doesn't count at the end of the question.
- A closing "in", "on" or "to" counts, even before "please", "thanks" or another small word, as in
  "leave it in for". It isn't closing in "in it" or "to be".
- The temperature to cook something *to* is never the one to cook it *at*, wherever the "to" stands.
  So "to what temp do I cook it" matches "what temp do I cook it to". The "to" of a verb doesn't
  count, so "what temp to cook it" matches the "at" form.
- Right after "how long", the phrases "can I", "can we", "can you", "could I", "is it ok", "is it
  okay" and "is it possible" ask for the limit. There they match one another, and not "do I",
  "should I" or "to". Elsewhere they're fillers.
- A question of nothing but filler words is refused, and so is any line with a control character
  other than a tab.
- Commands can be in either case. A client can be silent for as long as it likes after its first
  line, but for only a minute before that or in the middle of a line.
- A cook who closes their sending side has left. A cook who is 1000 notices behind, or who reads
  nothing for a minute while there's something to send, is disconnected.
- When memory is nearly used up, new cooks and new asks get `full`, and experts can carry on.
  Each connected cook counts as 64 KB toward that, besides their questions.
- Cooks can't have the last sixteenth of the connections, which are left for experts.
