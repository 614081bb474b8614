# Reviews

## 2027-01-08, of f3176d0
I found no wrong blame, repeated question, lost answer or panic. There's one bug, about time.

### What I tried
All of it was through callers that aren't committed.
- 19,674 hunts on generated cached programs of up to 3,000 different calls, with up to three planted
  faults, and the notebook carried over after each fix. Most had unsures, withdrawals and later trust
  at random. A planted fault was blamed every time, and its grounds alone blamed it again. Each of
  28,420 `trust` calls gave the suspects of a new session with that notebook and that name.
- Printing, and notebooks as JSON, for the extreme Ints, float bits, odd text, Chars, empty lists,
  tuples, records and variants. Bytes, optionals and i128 went through JSON too.
- Tables whose calls share many callees, a long row in a large recording, right calls that hide wrong
  ones, and 1,000 names trusted one by one on a million calls (9 ms each).
- The demo, with undos, junk, nothing but `?`, and input that ends early.

### Bug
**1. A cached table in which each call reads all the earlier ones takes minutes.**

Input: rod cutting, where `best(n)` calls `best(0)` to `best(n - 1)`, with cache hits recorded, and
returns n. The outermost call is `best(6000)`, and results from `best(5400)` up are one too high.
The judge answers at once.

Right answer: `best(5400)`, in about a second. README.md says "Choosing a question takes time in
proportion to the number of different calls". There are 6,001 here, and it gives 0.2 s for all the
questions about a row of 5,000.

What it did: it blamed the right call, after 255 s. The time for a question grows with the square of
the number of different calls. The 5,404 questions are needed, since the fault has 5,400 direct
calls. With the fault nine tenths of the way up each time:

| Outermost call | Recorded calls | First question | The same on a chain of n | Whole hunt |
|-|-|-|-|-|
| `best(1000)` | 0.5 million | 1.5 ms | 0.03 ms | 0.8 s |
| `best(2000)` | 2 million | 6 ms | 0.08 ms | 6 s |
| `best(4000)` | 8 million | 36 ms | 0.14 ms | 62 s |
| `best(6000)` | 18 million | 107 ms | 0.29 ms | 255 s |

### For the owner to decide
Each of these is as README.md or NOTES.md says, but could hurt a user. The worst is first. In a
chain of N, `total(k)` calls `total(k - 1)`, down to `total(1)`, and the fault is in `total(60)`.

1. **After one true yes, "unsure" gets the call next door again.** `report()` calls `is_positive()`,
   which calls a chain of 5,000 and is right although the total is wrong. Then it calls `total(5000)`
   itself. I can judge `total` only up to 100. That takes 16 questions, but with a yes for
   `is_positive()` in the notebook it takes **4,907**: `total(5000)`, `total(4999)`, `total(4998)`
   and so on. It needs no notebook: if `report` also calls a right chain of 5,000 between those two,
   `is_positive()` is the first question, and the hunt takes 4,921. This is what the ticket "After
   'unsure', ask somewhere else" complained of. Should the shares also apply among calls that are
   "probably right", once only those are left?
2. **The same yes puts a whole row before the question that would halve the search.** As above, with
   a chain of 300 that I can judge, and `pad(1)` to `pad(300)` between the two calls. The first
   question is `is_positive()`, and then come all 300 pads, although `total(300)` has half of the
   suspects at or beneath it. That's 310 questions, where 290 pads take 9.
3. **A no outweighs later trust,** which is the open question in NOTES.md. `report()` calls `pad(1)`
   and `total()`. I say no to `pad(1)` by mistake, and then trust `pad`. `pad(1)` is the only suspect,
   and is blamed, although the ticket says "Its calls are no longer suspects".
4. **A recursion that guards against cycles gets the guard blamed, with no question.** `reaches("a")`
   calls `reaches("b")`, which calls `reaches("a")`, already visited, and then a faulty
   `neighbors("b")`. Every `reaches` returns false. The inner `reaches("a")` is blamed at once. The
   warning about arguments covers this, but doesn't name a visited set, which is easy to leave out.
5. **A row is slow in a large recording, even once the rest is cleared.** A row of 5,000 takes 0.3 s
   alone, and 12 to 24 s beside a chain of a million that the first few answers rule out.
6. **A notebook of recursive values, such as syntax trees, can't be saved as README.md shows.** The
   compiler asks for `json.encode_deep`, which saved a value 100 levels deep and failed at 300.

## 2027-01-08, of 1791773
A second review of the same code, where the first didn't look. There's one new bug, about the number
of questions. The findings above still stand.

### What I tried
All of it was through callers that aren't committed.
- About 1,400 hunts in 20 cached algorithms, such as knapsack, matrix chains, shortest paths,
  Viterbi, sorts and mutual recursions, with and without trust. The planted fault was blamed every
  time. I compared the numbers of questions with those of a halver that counts exactly.
- README.md's notebook program, with a file that's cut short, empty, doubled, badly edited or lists a
  call twice. Each is refused with a reason, and isn't overwritten. A link works, and a million
  entries load and save in 1.7 s.
- Printing and JSON for Decimals, Moments, Bools, u64, nested lists and values of 100,000 items.
- A million calls with patterned arguments, such as float bits, which took no longer than others. A
  missed `leave`, and an outermost call that repeats inside itself.
- `stet release` of the package, and of README.md's two programs in projects of their own.

### Bug
**1. Trusting a recursive function can stop the search from halving: 12 questions become 900.**

Input: `series(n)` returns `series(n - 1) + total(n)`, calling them in that order, and `total(n)`
returns `total(n - 1) + n`. Both stop at 1. The outermost call is `series(1000)`, `total(900)` adds
one too many, and `series` is trusted. Every answer is a true yes or no.

Right answer: `total(900)`, after about 10 questions. SPEC.md promises "questions that halve the
search", and `total(500)` has 500 of the 1,001 suspects at or beneath it. Halving by hand through
`answer` gets the blame after 10 answers. The package itself takes 10 if `series` makes its two calls
in the other order, and 12 with nothing trusted. NOTES.md allows an estimate where calls repeat, but
this is no better than reading the calls in order.

What it did: it asked about `total(1)`, `total(2)`, `total(3)` and so on, and blamed the right call
after **900** questions. With `series(5000)` and the fault in `total(4500)`, it took 4,500, against
15 with nothing trusted. It's the same with or without a cache, and whether `series` is named at the
start or by `trust`. Two more ways to see it:
- With nothing trusted, and "unsure" for every `series`, it takes 1,899 questions, against 11 in the
  other order.
- A trusted `map(n)` calls `total(n)` and then a trusted `rest(n)`, which calls `map(n - 1)`. From
  `map(700)`, a fault in `total(684)` takes 684 questions, where 10 would do.

### For the owner to decide
README.md or NOTES.md allows each of these, but it could hurt a user. The worst is first.

1. **A cache that was filled before the recording gets an innocent call blamed, with no warning.**
   `total` is cached, and faulty at 60. The program works out `total(80)`, and later I record
   `total(100)`. The cache hit `total(80)` is blamed, with no direct calls. The package can't tell.
   Should README.md say to empty caches before recording?
2. **Trusting one of two functions that call each other turns 11 questions into 452.** In counting
   domino tilings, with a cache, `a(n)` calls `a(n - 2)` and `b(n - 1)`, and `b(n)` calls `a(n - 1)`
   and `b(n - 2)`. The outermost call is `a(1000)`, the fault is in `a(900)`, and `b` is trusted.
   After nine questions `a(900)` is wrong and `a(898)` is right, so its direct calls are all
   confirmed or trusted. Then come 443 more, about each earlier `a`, since trust doesn't cover the
   calls that `b` makes. One yes for `b(899)` would end it, and does from a notebook, but `answer`
   refuses it, and trust can't be taken back. Should `answer` accept a yes for a trusted call?
3. **A program that reloads its notebook for each question gets the call next door after "unsure".**
   That's how a command that takes one answer a run would work, and each session starts at a half.
   README.md's chain of 5,000, which takes 16 questions, then takes **4,806**: 2500, 2499, 2501 and
   so on, as before the ticket "After 'unsure', ask somewhere else". Reloading after every five
   answers takes 4,195. Should the unsures at the end of a notebook carry the series on?
4. **A reference that can't reach the fault takes minutes to end undecided.** On a chain of 100,000
   with the fault in the 200th call, a judge that answers at once, and is unsure above the 100th,
   gets 99,901 questions in 371 s. A chain of 30,000 takes 33 s. README.md warns of the questions,
   but not of the time.
