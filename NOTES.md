# Notes

There is no open question about the spec.

## Rules that must always hold
1. A call is blamed only when it's known to be wrong, and all its direct calls are confirmed or
   trusted. So if my answers are true and my trust is deserved, it really did get only right results
   from its calls.
2. A fault's position and direct calls are the ones that I recorded. Its grounds alone, as the
   notebook for the same recording and trust, get the same call blamed with no question.
3. I'm never asked twice about the same function, arguments and result, and never about a call
   that's in my notebook.
4. Once I've trusted a function, I'm never asked about a call of it. Trusting it during a session is
   from then on like naming it at the start. That's never refused, can't be taken back, and leaves
   the notebook as it is.
5. Withdrawing an answer leaves the suspects as they'd be if it had never been given, so it doesn't
   restore one that another answer clears. It can lose a suspect only by leaving it trusted, or by
   handing the search to a waiting no.
6. "Unsure" changes which question comes next, and never which calls are suspects. The search ends
   undecided only when nothing is left to ask, and its doubt names every suspect. If every answer,
   carried or new, is yes or no, and none is withdrawn, a call is blamed.
7. Each question comes as near to its share of the suspects as the tree allows. Where calls repeat,
   that's by estimate. If I'm never unsure, the share is always a half. README.md has the series.
8. No answer is lost or invented. A run keeps just the answers that my judge gave, and my earlier
   answers stand. A session started from another's notebook, with the same recording and trust, has
   the same suspects and the same notebook.
9. A notebook's order affects only the share that I start with. Where no call repeats and I only
   answer what I'm asked, reloading my notebook with the same trust never changes the next question.
   Trusting a function is more than answering what I'm asked, so a reload after it can.
10. README.md warns that a call's arguments must include all that its result depends on, since the
    later runs of a repeated call aren't searched.

## Other rules
- An answer says nothing about the same function and arguments with a different result.
- A call is printed with its text in quotes, and with escapes, as in `trim("a ") = "a"`.
- An entry that both lists the outermost call a second time and says yes to it is refused as a
  second listing.
- Whether the series of shares starts over is decided as each "unsure" is accepted, by the count of
  suspects that the next question will use. If the estimate changes during a series, the series goes
  on from where it was. For carried unsures, it's decided by the count for the first question.
- A shared call counts toward the share of its deepest caller, or of the first of those to return.
  Only calls that can still be asked about add to a depth: not trusted, unsure or withdrawn ones.
- Calls that are probably right don't count toward a share. They come after all the other questions,
  even a long row of them, and the latest to return comes first.
- A call stops being probably right once the search follows a no that returned before the confirmed
  call above it. After two noes for each halving of the recording's different calls, it's probably
  right for only every other question. Carried noes for recorded calls count toward that, even while
  they wait.
- When an "unsure" makes the calls that are probably right count like any others, that goes on if
  the series starts over, and ends at the next yes, no, withdrawal or new trust.
