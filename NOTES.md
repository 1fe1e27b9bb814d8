# Notes

## Open questions about the spec
- **Who is one cook?** The spec has no accounts, so a cook is one connection. Someone who connects
  twice counts twice, and someone who reconnects is a new cook, with no places or corrections due.
- **What is a cook's "place"?** It's taken to be the ticket that they got when they asked. Experts
  see the most cooks first, and the oldest ticket first among equals. A cook who rejects a match
  keeps their ticket, but no longer has the crowd that they left behind them.
- **Who merges, if it isn't automatic?** Experts do, and they may merge questions that differ in any
  way. Each cook who is moved is told, and can reject it.
- **Is an answered question still a match?** No: the spec matches only open questions. An expert can
  reuse an answer by merging the new question into the answered one.

## Rules that must always hold
1. I'm never put automatically with a question that differs from mine in an ingredient, a quantity
   or a negation.
2. The number shown as waiting is the number of different connected cooks who follow that question,
   even after merges.
3. If I'm waiting for a question when it's answered, I get the answer, once.
4. If I got an answer and I'm still connected, I get every correction to it, even if I've rejected
   that match since.
5. If I reject a match, I keep my place in line, and I'm not put back there automatically.
6. Only experts can answer, correct or merge.
