# twentyq

This Stet package helps you find a bug when a wrong result has come out of thousands of nested
calls. You record the calls, and it asks you whether some of their results are right. Each question
aims to halve the search, so about 20 can be enough for a million calls. It ends by naming a call
that returned a wrong result although the calls that it made were right. The bug is in that call's
function.

## Running a hunt
A hunt has three steps.

1. **Record the computation.** Call `enter` with a function's name and arguments as it starts, and
   `leave` with its result as it returns.
2. **Start a session** with the recording, and name any functions that you trust. The session takes
   the outermost call to be wrong.
3. **Answer its questions** with yes, no or unsure. The function that answers is called the judge.
   It can ask a person, or compare each result with that of a reference implementation.

To try it, make a project, add the package, and delete the sample code that you won't need:

```sh
stet new hunt tool
cd hunt
stet add PATH/TO/twentyq local/twentyq
rm src/rules.stet src/main.tests test/run.sh
```
Then replace src/main.stet with this program, whose `factorial` has a bug for 7.

```stet
import local/twentyq { Recording, Session }

fn factorial(edit recording: Recording<Int>, n: Int) -> Int {
  claim terminates

  recording.enter("factorial", [n])
  result = if n <= 1 { 1 } else if n == 7 { 5000 } else { n * factorial(edit recording, n - 1) }
  recording.leave(result)
  result
}

fn reference(n: Int) -> Int {
  var product = 1
  for factor in 1..=n { product *= factor }
  product
}

fn main() {
  var recording = Recording<Int>.new()
  _ = factorial(edit recording, 20)

  var session = Session(recording, trusted: [])
  conclusion = session.run(call => {
    if call.result == reference(call.arguments[0]) { :yes } else { :no }
  })

  match conclusion {
    :blamed(fault) => Console.print("The fault is in {fault.call}")
    :undecided(doubt) => Console.print("The fault is in or beneath {doubt.wrong}")
  }
}
```
`stet run` prints this:

```text
The fault is in factorial(7) = 5000
```
To answer the questions yourself, try the demo in this package's folder. It hunts for the bug in a
merge sort, and lets you undo an answer.

    stet build demo/main.stet -o tmp/demo
    tmp/demo         # You answer.
    tmp/demo auto    # A reference sort answers.

## Recording
Arguments and results can be of any type that can be a Map's key, such as Text or a variant of your
own. A float can't, so record its `bits()` or its text. If you already have a tree or a log, walk
it, and call `enter` before each call's own calls and `leave` after them.

A recording can't show what you left out of it, so follow these two rules, or an innocent call
can be blamed with no warning:

- **Empty your caches before you record.** A hit on a result that was cached earlier has none of the
  work beneath it, so if that result is wrong, the hit is blamed. Say that a cached `total` is
  faulty at 60. If you work out `total(80)` and then record `total(100)`, the blame goes to
  `total(80)`. A cache that fills during the recording does no harm.
- **Record all that a result depends on among the arguments,** even a visited set, or the name of a
  function that was passed. Calls with the same function, arguments and result are taken to be one
  call, and only the first to return is searched. Say that in a graph walk, `reaches("a")` meets
  itself again, already visited, and both return false. Without the visited set, the inner call
  stands for the outer one, and is blamed with no question.

## Using a session
A call is *confirmed* once you've said yes to it. The *suspects* are the calls that could still be
blamed, and a call that your answers have ruled out is *cleared*. A call's *direct calls* are those
that it made itself.

| Call | What it does |
|-|-|
| `Session(recording, trusted)` | Starts a search. The recording has to be one whole tree, whose outermost call is taken to be wrong. |
| `Session.from_notebook(recording, entries, trusted)` | Starts a search with the answers from earlier ones. |
| `run(judge)` | Puts each question to `judge`, and returns the conclusion. |
| `next()` | Returns `:ask(call)` or `:done(conclusion)`, for a loop of your own. |
| `answer(call, answer)` | Gives `:yes`, `:no` or `:unsure` for any suspect. To change a yes or a no, withdraw it first. |
| `withdraw(call)` | Takes back any earlier answer. The call isn't asked about again, but you can answer for it whenever it's a suspect. |
| `trust(function)` | Trusts the function with that name for the rest of the session. It's never refused, and can't be taken back. |
| `suspects()` | Lists the calls that could still be blamed. |
| `notebook()` | Lists each call that was answered for, with the last thing that you said about it. |
| `grounds(fault)` | Lists the answers that the blame rests on. It's none if that fault is no longer blamed. |

A session looks for one fault, so `answer` refuses a call that's trusted or cleared. A trusted name
that's nowhere in the recording is ignored. Trusting a function doesn't cover the calls that it
makes, so a faulty function that's passed to a trusted `map` is still found. To trust a whole
library, name its helpers too.

A hunt ends in one of two conclusions. `:blamed(fault)` gives the faulty call, its position and its
direct calls. `:undecided(doubt)` gives a call that's wrong, and the unsure and withdrawn calls
beneath it that you'd have to settle to go on.

## Trusting a function in the middle of a hunt
Call `session.trust("pad")` at any time, even after a conclusion. From then on `pad` is trusted like
a function that you named at the start, and you're never asked about it. It takes time in proportion
to the recording. A judge can't reach the session, so to stop a `run` and trust something, have the
judge fail, and run again afterward.

- Its calls stop being suspects, even unsure or withdrawn ones, and those that a withdrawal would
  bring back. So an undecided search can turn into a blame. The calls that it makes are still
  searched.
- A yes or a no that you've already given for one of its calls stands until you withdraw it, as a
  carried one does. So a call that you said no to can still be blamed, and so can the outermost.
- Trust isn't an answer, and isn't in the notebook. To carry it to another session, name the
  function when you start that one.
- A name that's already trusted, or is nowhere in the recording, changes nothing.

## Keeping your answers
A notebook is a plain `List<Entry<V>>`, which you can edit or write yourself. Each
`Entry { call, verdict }` says `:yes`, `:no`, `:unsure` or `:withdrawn`. A call has one entry, and
an accepted answer or withdrawal replaces it and puts it last. You're never asked about a call
that's in your notebook.

**Your answers go stale if you change what a function is meant to do.** Nothing can detect that, and
a stale answer can get the wrong call blamed. Delete that function's entries, and those of any
caller whose right results change with it.

The program below keeps its notebook as text, in notebook.json. Set up a project as for the first
example, and let it edit that file by making the `limits` block in its package.stet read like this:

```text
limits src/main.stet
  may read args
  may edit notebook.json
```
Then put this in src/main.stet:

```stet
import io
import json
import local/twentyq { Entry, Recording, Session }

fn load_notebook() -> List<Entry<Int>> {
  text = io.read("notebook.json") catch io.Error { reason: :missing, .. } { return [] }
  json.decode_strict<List<Entry<Int>>>(text)
}

fn main() {
  var recording = Recording<Int>.new()
  recording.enter("sum_of_squares", [3])
  for (n, square) in [(1, 1), (2, 4), (3, 6)] {
    recording.enter("square", [n])
    recording.leave(square)
  }

  recording.leave(11)

  var session = Session.from_notebook(recording, load_notebook(), trusted: [])
  conclusion = session.run(call => {
    Console.print("Is {call} right?")
    if call.result == call.arguments[0].pow(2) { :yes } else { :no }
  })

  io.save("notebook.json", json.pretty(json.encode(session.notebook())))
  if conclusion is :blamed(fault) and session.grounds(fault) is some(grounds) {
    Console.print("The fault is in {fault.call}")
    for entry in grounds { Console.print("  on the grounds {entry}") }
  }
}
```
The first run prints this, and the second prints just the last two lines:

```text
Is square(1) = 1 right?
Is square(2) = 4 right?
Is square(3) = 6 right?
The fault is in square(3) = 6
  on the grounds square(3) = 6: no
```
If your values have a type of your own, called Value, change `import json` to
`import json { Json }`, and add the line `Value is Json` below the type.

### Starting from a notebook
A notebook can be used with any recording and any trusted names. Its order can affect the share
that a session starts with, and nothing else in the search. Starting takes time in proportion to the
recording plus the notebook.

- An entry for a recorded call counts as your answer or withdrawal, even if the call isn't a
  suspect. You can withdraw a carried answer like any other.
- An entry for any other call has no effect, and keeps its place for a later recording.
- A carried yes or no outweighs your trust in that one call, until you withdraw it. An unsure or
  withdrawn entry leaves it trusted.
- Starting fails with a `CannotStart`. That's `:not_a_tree(reason)`, or else `:listed_twice(entry)`
  or `:confirms_outermost(entry)` with the first entry at fault. Any entry but a yes for the
  outermost call is kept, has no effect, and can't be withdrawn in that session.

Carried noes needn't lie one beneath another. Of the wrong calls that the outermost call reaches
without passing through a confirmed one, itself included, the search follows the first to return.
The suspects are that call and those beneath it. A no elsewhere waits, and clears nothing. So a
withdrawal can lose suspects, by handing the search to a waiting no or making a call trusted again.

### What a blame rests on
Old answers can get a call blamed with no question asked, so check its grounds. They're the yes for
each confirmed call that it made, directly or through trusted calls alone, and its own no, unless
it's the outermost call. Each appears once, in the order that the calls first returned.

## Which question comes next
A question aims at a share of the suspects. It's about the unasked suspect whose number of suspects,
at or beneath it, is nearest to that share. A tie goes to the call that returned first.

The share starts at a half. After one "unsure" it's a quarter, after two in a row three quarters,
then an eighth, seven eighths, a sixteenth, and so on. Where the next small share would be less than
one suspect, the series starts over at a half.

Every accepted "unsure" counts, whether or not it's about the call that was asked. An accepted yes,
no or withdrawal puts the share back to a half, and so does trusting a recorded function that wasn't
trusted yet. A refusal changes nothing, and nor does a judge who fails.

A session carries the series on from the end of its notebook. It counts each unsure about a suspect
that comes after the last yes, no or withdrawn entry, and passes over entries for the outermost call
and for calls that aren't recorded. So where no call repeats, and all you do is answer what you're
asked, reloading your notebook with the same trust never changes the next question. Trusting a
function is more than that: it puts the share back to a half and isn't in the notebook, so a reload
after it can change the next question.

Where calls repeat, the suspects are counted by an estimate. A recursion is still halved when a
trusted function uses each of its results. A shared call beneath a confirmed one is taken to be
probably right, and is asked about last. After an "unsure", if only such calls are left to ask
about, they count like any other suspects, and the series of shares applies to them.

"Unsure" clears nothing, and the search ends undecided only when nothing is left to ask. So if you
can't judge the calls around the fault, you may still be asked about every call that you can't
judge.

## How many questions, and how long they take
These times are for a judge that answers at once, and leave out the recording. They're from one
machine, on which they vary by up to twice from run to run.

| Recording | Questions | Time for all of them |
|-|-|-|
| A chain or a balanced tree of a million calls | about 20 | 0.1 s |
| A cached 100 by 100 grid, where calls share callees | about 15 | 0.001 s |
| One call with 5,000 direct calls | up to 5,000 | 0.2 s |
| One call with 100,000 direct calls | up to 100,000 | 100 s |
| The same, from a notebook that confirms all but one | 1 | 0.03 s |
| One call with a million direct calls, once you trust all but one | 1 | 0.05 s |
| Rod cutting, with 4,001 different calls and 8 million cache hits | up to 4,000 | 0.4 s |

A yes says nothing about a call's siblings, so a long row of direct calls can't be halved. Choosing
a question takes time in proportion to the number of different calls, with one exception.

The exception is where many calls each make many repeated calls, as in a cached table. A table keeps
to that time if nearly all that a cell reads is also read by one or two of the last cells that it
reads, directly or through a wrapper, as in rod cutting, a sliding window or a matrix chain. In
other tables, a question can take time for every cache hit. The worst are those in layers, such as
Viterbi's, where each cell reads the whole layer before it: four layers of 1,000 take 4 s for 1,600
questions.

Shared calls take more questions if a right call can hide a wrong one, as when it takes a minimum.
The tests' cached 30 by 30 edit distance takes about 20, and up to 40. A fault that's only off by
one is hidden more often. It takes up to 50 there, and about 100 in a table of 200 by 200, where
the most in a sample was 173.

If you can judge only the innermost 100 calls of a chain of 5,000, a fault in the 60th takes 16
questions, and one in any of the 100 takes at most 66.

## Limits
- **A row is slow beside a large part that's been cleared.** A question takes time for cleared calls
  too. A row of 5,000 direct calls takes 0.2 s alone, and 6 to 12 s beside a chain of a million that
  the first few answers rule out.
- **Trusting one of two functions that call each other can add questions.** The calls that the
  trusted one makes are still suspects, and you can't clear them together by confirming it. Say that
  a cached `a(n)` calls `a(n - 2)` and `b(n - 1)`, and `b(n)` calls `a(n - 1)` and `b(n - 2)`. From
  `a(1000)`, a fault in `a(900)` takes 11 questions, but 452 with `b` trusted. `answer` refuses a
  trusted call, so put your yes in the notebook and start a session from that. With a yes for
  `b(899)` there, it takes 6 questions.
- **A judge who can't reach the fault can take minutes to end undecided,** since it's asked about
  every suspect. Say that the fault is in the 200th call of a chain, and the judge knows only the
  innermost 100. A chain of 30,000 then takes about 9 s, and one of 100,000 takes about 2 minutes.
- **A notebook of recursive values, such as syntax trees, has to be saved by `json.encode_deep`,**
  in place of `json.encode`. That limits their depth: it fails with `TooDeep` for a value that's
  nested more than about 250 levels deep.

## What's proved
`stet prove` proves the statements in this section for every recording and every series of answers,
within the limits under "Where the proofs stop". In short, it's proved that a blamed call really is
at fault if your answers are true and your trust is deserved, that you're never asked the same thing
twice, and that no answer is lost. That the questions are few and quick is only tested.

A call that repeats stands for the first of its runs to return, so its direct calls are that run's.

### Starting
- A session starts for every recording that's one whole tree, and for no other. It knows every call
  that you recorded, and all of each one's direct calls.
- A notebook is refused just when it lists a call twice or says yes to the outermost call.

### Blame
- A call is blamed only when it's the outermost or has a no in the notebook, and each of its direct
  calls has a yes there, or is trusted and isn't known to be wrong.
- The blamed call is really wrong, and its direct calls are really right, provided that your answers
  are true, the outermost call is really wrong, and a trusted call is right whenever its own calls
  are.
- A fault has the position and just the direct calls that you recorded.
- A fault's grounds are just the entries under "What a blame rests on", each once. As the notebook
  for the same recording and trust, they alone get the same call blamed with no question.
- A search ends undecided only if some suspect is unsure or withdrawn. The doubt's `wrong` is known
  to be wrong, and its `unsettled` are all the other suspects, each unsure or withdrawn.

### Suspects
- The search follows the first no to return, of those that the outermost call reaches without
  passing through a confirmed call. If there's none, it follows the outermost call.
- `suspects()` lists that call and those beneath it, each once. It leaves out trusted calls,
  confirmed calls, and any that are reached only through a confirmed one.
- An answer never adds a suspect, and an unsure one removes none.
- You can withdraw any answer for a recorded call but the outermost. That leaves the suspects as
  they'd be if it had never been given.
- A withdrawal can remove a suspect in only two ways. If you withdraw a no that outweighed your
  trust, that call is trusted again. And if you carried a no into the session, the search can move
  to a no that was waiting.
- An answer or a withdrawal that's refused gives the right reason, and changes nothing.

### Questions
- You're asked only about suspects, and never about a function that you trust or a call in your
  notebook. Once a question is answered, it's never asked again, whatever you do later.
- Only the last step of choosing a question is proved. Given a share, the total of the suspects and
  each call's count of them, that step picks the call that's nearest to the share, or the first to
  return of those that tie. A call whose count is zero comes last.
- The share goes back to the first of the series after each accepted yes, no or withdrawal, and
  after you trust a recorded function that wasn't trusted yet.

### Trusting a function during a hunt
- From then on, neither `next` nor `run` asks about a call of it, whatever you do later.
- Just its own calls leave the suspects, apart from any that's known to be wrong. The notebook stays
  as it is.
- The suspects are then those of a session that starts from that notebook with the function named.
- A name that's already trusted, or is nowhere in the recording, changes nothing.

### Notebooks
- A session's notebook starts as the one that you gave. An accepted answer or withdrawal replaces
  that call's entry and puts it last.
- A session's notebook is always accepted for the same recording and trust, and gives the same
  suspects and the same notebook.

### Runs
- A run never gives its judge the same call twice, or one that was answered before.
- It keeps each answer as the judge gave it, and changes no other, even if the judge fails. The
  question that the judge failed on is then the next one.
- A run ends if its judge does. On a new session with no notebook, a judge who always says yes or no
  gets a call blamed.

### Where the proofs stop
- When the search chooses among noes or breaks a tie, it's proved to take the first in the session's
  own list of calls. That this list is in the order that the calls returned is only tested.
- Stet proves generic code one type at a time. Every claim is proved for four types of values: Int,
  Text, `List<Int>` and a variant that holds an Int or a Text. Other types run the same code, with
  no proof of their own. To add one, add a line at the end of proved.stet.
- `run` is proved for the judges in this package. One of those gives any series of answers, and can
  fail at any question.
- Starting a session, `next`, `answer`, `withdraw`, `trust`, `suspects`, `notebook` and `grounds`
  are proved never to panic, unless memory runs out. For `enter`, `leave` and `run`, the proofs are
  about calls that return or fail.

`stet prove` lists three lines of notebook.stet and one of twentyq.stet as "Not proved, since this
program doesn't build their code". All four are proved. They're steps in the proofs about starting
from a notebook and listing one. Stet also goes through each program in this folder, and the notice
comes from the demo and test/tables.stet, which don't make both of those calls. proved.stet makes
them for all four types, so `stet prove proved.stet` gives no such notice, and `stet prove` fails if
one of those steps doesn't hold.

## What's only tested
Tests check each of these on examples or on generated inputs, and no proof covers them.

- **Each question is the one that the rules call for.** That takes in the counts of suspects and
  their total, the half that the series starts at, the shares after an "unsure" or from a notebook,
  and your being asked about the call that was picked. On generated trees, with any notebook,
  answers, refusals, withdrawals, later trust and failing judges, each question is the one that a
  slow model asks.
- **Questions halve the search.** Where no call repeats and the last answer wasn't "unsure", tests
  on generated trees find no question that would split the suspects more evenly.
- **The estimate for repeated calls keeps the questions few.** Tests put the fault in every call of
  a Fibonacci ladder, a change-making table, a 30 by 30 grid and an edit distance, and in 408 calls
  of a 100 by 100 grid. They also draw loops that read a table's cells, trusted calls that share a
  recursion, and earlier answers about other calls. A judge whose every yes hides the fault gets at
  most 76 questions on a ladder of 4,096 calls.
- After an "unsure", calls that are probably right count like any others once only they're left.
- The work that's skipped for speed, in cached tables and where no call is shared, changes no
  question.
- Suspects, grounds, direct calls and unsettled calls are listed in order, and the last two have no
  repeats.
- The entries that outweigh trust are the right ones. The code and its claims share one table for
  that, so a proof couldn't catch a slip in it.
- A notebook's order changes only the first share, and reloading keeps the next question.
- Recording and searching rod cutting takes under 10 seconds. A question in tables like it takes at
  most 25 times as long as in one with few cache hits, and measures at 1 to 4 times.
- Trusting a function and finishing the hunt takes under a second on a million direct calls.
- A notebook reads back from JSON, and this page's two programs run as shown.
- A recording that isn't one tree gets the right reason, and a notebook that's refused gets the
  right reason and entry. Calls and reasons print as they should.

The other times on this page, and the counts for the 200 by 200 table, were only measured.

## Working on the package
NOTES.md has the rules that a change has to keep, and .ci/run checks them.

| File | What it holds |
|-|-|
| twentyq.stet | All that a user imports, and the session that turns calls into numbers |
| recording.stet, notebook.stet | The recorded calls, and the entries that are carried between sessions |
| knowledge.stet | Answers, and what's known about each numbered call |
| search.stet | The proved rules about suspects and blame |
| estimate.stet, series.stet | The choice of a question, and the share that it aims at |
| shortcuts.stet | The cache hits that a sweep through a table can skip |
| proved.stet, proofs/ | Laws about several calls to the package, and the lemmas behind the claims |
| tests/ | Tests of the public calls, their shared helpers, and the slow model in model.tests |
| test/ | Scripts that run large hunts, and the programs on this page |
