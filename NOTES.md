# Notes

## Open questions about the spec
- Does rule 12 cover a hunt in which I trust a function just after an "unsure"? That puts the share
  back to a half, but trust isn't in the notebook, so a reload counts the unsures from before it. To
  agree, the running session would have to ask other questions than it did, which the ticket rules
  out. So trusting a function is taken to be more than answering what I'm asked.

## Rules that must always hold
1. A call is blamed only when it's known to be wrong, and all its direct calls are confirmed or
   trusted.
2. If my answers are true and my trust is deserved, the blamed call really did get only right
   results from its calls.
3. I'm never asked twice about the same function, arguments and result, and never about a call
   that's in my notebook. Once I've trusted a function, at the start or later, I'm never asked about
   a call of it.
4. Withdrawing an answer leaves the suspects as they'd be if it had never been given. It can lose a
   suspect only by leaving it trusted, or by handing the search to a waiting no.
5. If every answer, carried or new, is yes or no, and none is withdrawn, a call is blamed.
   "Unsure" changes which question comes next, and never which calls are suspects. The search ends
   undecided only when nothing is left to ask.
6. Each question comes as near to its share of the suspects as the tree allows. Where calls repeat,
   that's by estimate. If I'm never unsure, the share is always a half. README.md has the series.
7. A run keeps just the answers that my judge gave, and my earlier answers stand.
8. A fault's position and direct calls are the ones that I recorded. A doubt names every suspect.
9. No answer is lost or invented. A session started from another's notebook, with the same recording
   and trust, has the same suspects and the same notebook.
10. A fault's grounds alone, as the notebook for the same recording and trust, get the same call
    blamed with no question.
11. A function that I trust during a session is from then on trusted like one that I named at the
    start. That's never refused, can't be taken back, and leaves the notebook as it is.
12. Where no call repeats and I only answer what I'm asked, reloading my notebook with the same
    trust never changes the next question. A notebook's order affects only the share that I start
    with.

## Other rules
- The outermost call is wrong by assumption. That can't be withdrawn, and like any other no, it
  lets the call be blamed although its function is trusted.
- A call that repeats is one suspect, and stands for the first of its runs to return, so a cache hit
  is never blamed for the run that filled the cache.
- An answer says nothing about the same function and arguments with a different result.
- A session looks for one fault. An answer is refused for a call that's trusted or cleared.
- Whether the series of shares starts over is decided as each "unsure" is accepted, by the count of
  suspects that the next question will use. If the estimate changes during a series, the series goes
  on from where it was. For carried unsures, it's decided by the count for the first question.
- A shared call counts toward the share of its deepest caller, or of the first of those to return.
  Only calls that can still be asked about add to a depth: not trusted, unsure or withdrawn ones.
- A shared call beneath a confirmed one stays a suspect, but is taken to be probably right. It
  doesn't count toward a share, and such calls are asked about last, the latest to return first.
  That ends once the search follows a no that returned before the confirmed one. After two noes for
  each halving of the recording's different calls, it holds only for every other question. Carried
  noes for recorded calls count toward that, even while they wait.
- After an "unsure", if only calls that are probably right are left to ask about, they count like
  any other suspects. That goes on when the series starts over, and ends at the next yes, no,
  withdrawal or new trust.
- A call is printed with its text in quotes, and with escapes, as in `trim("a ") = "a"`.
- A question that gets no answer, as when the judge fails, is still the next question.
- A trusted name that's nowhere in the recording is ignored.
- An entry that both lists the outermost call a second time and says yes to it is refused as a
  second listing.
- An unsure for a trusted call can be withdrawn, whether it was carried or came before the trust.
  The call stays trusted.
- Trusting a recorded function for the first time puts the share back to a half even if no suspect
  goes, as when its calls are all cleared, or its only call is the outermost.

### Settled by the owner
- A withdrawn question isn't asked again. If the search can't finish without its answer, it ends as
  undecided and lists the call.
- Trusting a function doesn't cover the calls that it makes, so a faulty function that's passed to a
  trusted `map` is still found. To trust a whole library, name its helpers too.
- The later runs of a repeated call aren't searched. README.md has to keep its warning that a call's
  arguments must include all that its result depends on.
- A row of 100,000 direct calls needn't be quicker than it is, which is about a minute.
- A withdrawal doesn't restore a suspect that another answer clears. The suspects become what they'd
  be if the withdrawn answer had never been given.
- A yes doesn't clear a shared call that another suspect made, since a right result can hide a wrong
  one.
- A fault's grounds aren't a field of `Fault`. The session gives them on request.
- A yes or a no that was given before its function was trusted stands until it's withdrawn.
- `answer` refuses even a yes for a trusted call, although that could clear the calls beneath it.
- Calls that are probably right come after all the other questions, even a long row of them.
- A question needn't get quicker as calls are cleared, or while the answers are unsure.
- A notebook of recursive values needn't be savable in the way that README.md shows.
