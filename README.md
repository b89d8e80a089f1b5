# Pipes in Slow Motion

A Linux tutor for students who can't see why a pipeline hangs. It starts real processes on real
pipes. You order each pipe, fork, dup2, read, write and close, predict what will happen, and then
see what did. Its puzzles are pipelines to free or to wire up, generated around the mistakes that
you keep making.

         writing ends: cat:4  sleep:4 ──────────────────────────────────────┐
    ┌── pipe a, which holds up to 65,536 bytes ─────────────────────────────▼┐
    │ lo·world                                                               │
    └─┬ 11 written - 3 read = 8 queued ──────────────────────────────────────┘
      └▶ reading ends: wc:3

## Running it
Build it with `stet build`, and run it in a UTF-8 terminal.

    tmp/main                                 # puzzles, chosen by your mistakes
    tmp/main --topic broken-pipe --seed 1    # the same puzzle for a whole class
    tmp/main sandbox --pipes 2               # three processes, 1 to 26 pipes and no goal
    tmp/main sandbox --alone                 # just sh, for you to wire up a pipeline
    tmp/main progress                        # the nine topics, and how you're doing in each

| Type | To |
|-|-|
| `wc read 3 10` | have wc read up to 10 bytes from its end 3 |
| `cat write 4 hello` | write the rest of the line |
| `cat fill 4 70000` | write that many bytes |
| `cat close 4`, `cat exit` | close one end, or exit and so close them all |
| `wc interrupt` | give up a blocked call, as a signal would make it |
| `sh pipe` | make a pipe, whose ends get sh's two lowest free numbers |
| `sh fork cat` | start cat, with a copy of all that sh has open |
| `cat dup2 4 1` | make cat's 1 another copy of its end 4, and close whatever 1 was |
| `hint`, `show`, `restart`, `skip`, `progress`, `help`, `quit` | steer the lesson |
| `back` | withdraw an order, in place of a prediction |
| `undo` | take back the last order that was carried out |

A count may have commas, as in `wc read 3 65,536`, in an order or a prediction.

Give one line at a time. At every prompt, a paste with more than one line that isn't blank is
refused, and you're asked again.

Each process has its own numbers, from 0 to 63. At first 0, 1 and 2 are the terminal, which isn't
drawn, and which only a dup2 can replace. There can be 26 pipes and 8 processes, counting those that
have exited. A child's name is one to seven lowercase letters.

To solve the broken-pipe puzzle above, type `head read 3 20` and predict `20` and `blocks`. Then
type `head exit` and predict `epipe`.

`undo` works at `order>` in every puzzle and sandbox, and at the pause after you've lost a puzzle.
It shows the picture as it was before your last order, but with new pids. Each further `undo` takes
back the order before, as far as this attempt's first picture, and there's no redo. It costs
nothing, and your marks stay, including the mistake for a loss. An order that you give again is
predicted and marked like any other.

Between attempts the tutor pauses at `next>`, and only a blank line goes on. `help`, `progress` and
`quit` work there too, and any other line but `undo` just gets the tutor's offer again.

Linux gives out a pipe's room in whole pages, which the picture doesn't show. So a write can be left
blocked although the picture after your order has room for the rest of it. If you predicted `ok`,
and the order was that write or a read, the tutor says why and doesn't mark or save that prediction.
Each blocked write is judged alone, even one that's waiting behind an older write.

All of an attempt's pipes have to be the same size, which is that of a new pipe as it begins. Linux
makes new pipes smaller once an account has too many open. If all are small, the tutor draws them
so. If one differs, it says that Linux gave a pipe a different size, and starts the puzzle again, or
ends with code 1 if the attempt has no picture yet. Closing other programs can free some pipes.

Your recent answers are kept in pipes-in-slow-motion/progress.json, under `$XDG_STATE_HOME` or
~/.local/state. They belong to the Linux account, so students who share one should each set
`XDG_STATE_HOME` to a folder of their own, every time that they run the tutor:

    XDG_STATE_HOME="$HOME/students/maria" tmp/main

## How it works
Each child is a copy of this program, which holds real ends of the pipes in the picture. It uses
them without blocking, so "blocked" means that the kernel had no bytes or no room, and never that a
timer ran out. After each order, the blocked calls are tried again, oldest first, but a blocked
write has its turn only once no older one is blocked on its pipe. The tutor waits as long as a child
takes, and checks each reply against its own record of the pipe. The picture, the yes-or-no answers
and the numbers of ends come from that record.

Each new pipe is filled and emptied once before it's drawn, to measure its capacity.

For a fork, the parent starts a stand-in that inherits its ends. The tutor then starts the new
process, which opens those ends through /proc, and the stand-in is gone before the next picture.

A real read, close or exit can't be reversed. So an undo ends the processes, sets the puzzle up on
new ones and silently repeats your earlier orders. That takes about as long as carrying them out
did: a blink in a puzzle, but some seconds after hundreds of orders that each move a pipeful.

A retried write fills the pipe's pages as one blocking write() would. When two writes are blocked on
one pipe, the tutor can differ from blocking calls in two ways. The older goes first until it's done,
where real writers tend to take turns. And they may share a page, where a sleeping write() would
wait for one of its own.

You can check the picture with `ls -l /proc/PID/fd`, which has the same ends of the same pipes. But
its numbers and parents can differ from the tutor's:
- Only the ends that the sandbox's or a puzzle's first processes began with have the picture's
  numbers. Such a number points at /dev/null once every copy of its end is closed in that process.
  An end that came from `pipe` or `fork` has whatever number was free.
- A copy from `dup2` is an entry in the process's own table, and adds no descriptor. The real one
  stays open, under its old number, until the process has closed its last copy.
- Each real end has a twin under another number, which closes with it.
- The real 0 and 1, and a twin of 1, are pipes to the tutor, and the real 2 is /dev/null.
- Every process's real parent is the tutor, even after a `fork`.

**Look, but don't open an end there,** as `cat /proc/PID/fd/3` would. The picture and the marks
cover only the tutor's own processes, so that can make them wrong until the tutor notices, which is
when a reply contradicts its record.

## What's proved, and what's tested
The tutor keeps a record of the pipes, from which it draws the picture and takes the right answers.
The proofs are about that record, and the tutor's dealings with its children. They don't cover what
a child really does, how text is typed or printed, or the writing of the progress file. So a
"right answer" below is the record's. As described above, it can differ from Linux's when several
writes are blocked on one pipe, or when an outsider uses it.

Proved:
- **Bytes.** Each pipe is drawn once, with as many bytes as were written minus those read, and never
  more than it can hold. Those totals grow only by what a child has reported. Bytes leave in the
  order that they came.
- **End of input** is drawn, given to a read or the right answer only when the pipe is empty and
  every copy of every writing end is closed.
- **Ends** change only once an order is reported done, and just as it says:
  - The first processes begin with one copy of every end, before a puzzle closes any.
  - A `pipe` gives its process the two ends of a new pipe, under its lowest free numbers.
  - A `fork` gives the child just its parent's ends, under the same numbers. It counts as done once
    the child has answered and the stand-in is reported gone.
  - A `dup2` changes just its new number, a `close` just one number, and an `exit` just that
    process's ends.
- **Allowed orders.** A live process that isn't blocked may use, copy or close any end that it
  holds. Its `pipe` or `fork` is refused only for breaking a limit, or for a bad or used name.
- **Blocking.** A call is left blocked only if the kernel has just answered EAGAIN for it, or it's a
  write that has been tried and is behind an older blocked write on its pipe. A blocked read has an
  empty pipe and an open writing end. A blocked write has bytes ahead of it and an open reading end.
  A write that fits in an empty pipe never waits. That any other pipe has no room is the kernel's
  word alone.
- **The order of writes.** A blocked write moves no bytes while an older one on its pipe is blocked.
- **Slow children.** No time limit can stand in for a child's reply or its exit. The record allows a
  read just one reply, however long it takes. No reply that agrees with the record is refused.
- **The right answer** is `blocks` just when the call is still blocked. Otherwise it's how the call
  ended: a byte count, `eof`, `ok` or `epipe`. `ok` needs every byte in, and `epipe` every reading
  end closed. Only `interrupt` ends a call in any other way. A yes or a no follows the record, and a
  number of ends counts each copy once.
- **Marks.** A prediction is marked only after its order has been carried out. The right answer gets
  a ✓ and any other a ✗, with one exception. An `ok` gets no mark if its write is left blocked, the
  picture has room for the rest of it, and the order was that write or a read.
- **Saved mistakes.** An order's predictions save a mistake just when one of them gets a ✗. That each
  is saved just once, and that a ✓ is saved at all, is only tested. The ✓ for a write that finishes
  at once isn't saved.
- **The next puzzle.** A saved mark joins its own topic's last eight. A topic with more mistakes
  among those has more tickets in the draw, and every topic has at least one.
- **A wiring goal** is met only if the writer has put enough bytes in a pipe through its 1, and that
  pipe is empty with no writing end. The reader's part, the other kinds of goal, and when the tutor
  says "Solved!" are only tested.
- **Undo.** An order is noted for `undo` only if you typed it and it was carried out. Each `undo`
  takes back at most one, the latest noted. It sets the puzzle up again, and repeats the others once
  each, in order. With none noted, it touches no child. It never saves or changes a mark. That the
  notes hold just this attempt's orders, and that the same picture comes back, is only tested.
- **Pauses.** Nothing is set up after a pause unless its last line was blank or `undo`. What a pause
  prints, and that it stays at `next>` until then, is only tested.
- **One line at a time.** No prompt takes an entry that has more than one line that isn't blank.
  That it says so and asks again, and that it takes any other entry, is only tested.

Checked on every read and write: that the kernel's reply agrees with the record. Checked then and
before every picture: that no child has died. If either check fails, the turn goes unmarked and the
puzzle starts again. An outsider who uses a pipe isn't always noticed at once.

Checked on every undo: that the new pipes have the old ones' capacity, and have taken as many bytes
as those had after each repeated order. If not, the puzzle starts again.

Checked on every new pipe: that its measured capacity is the one that it will be drawn with. That no
pipe gets into the record without passing this check is proved. The measuring is only tested.

Only tested:
- That the printed picture matches the real pipes, by /proc and FIONREAD after random orders. That
  with 1 to 26 pipes, each one's printed bytes and ends are its own, against a plain model.
- That after random pipes, forks and dup2s, every copy is printed within 80 columns, and each real
  process holds just the ends that it's shown with. That the terminal's numbers aren't free.
- That an undo brings back the picture, the goals and the real ends and bytes, and that later orders
  go as if the undone one had never been given. Which prompts and pauses take `undo`.
- That on an account that's really short of pipe pages, each pipe is drawn with its real capacity or
  refused. That's slow/few_pipe_pages.py, which is run by hand since it uses up the account's pages.
- That no process outlives its puzzle or the tutor, even if it's stopped or the tutor is killed.
- That the retried calls end as real blocking ones do, and leave as many bytes queued, apart from
  the two differences above. The orders are random with one call blocked at a time, and chosen by
  hand with two.
- That the read that has been blocked longest goes first.
- That with up to six writes blocked on real pipes, each one's reason agrees with the picture.
- That on real pipes, `ok` for a write is marked and saved as the printed picture says it should be.
- Which questions an order raises, against a plain model of blocking calls.
- That the wait for a real child outlasts its being stopped, whatever the call, and that the student
  is told of it. The longest stop is 12 seconds in real time. In simulated time it's 63 years, which
  outlasts any limit that Stet can set, or 23 hours during an exit.
- That a killed child is noticed, and costs no mark, and nor does one that can't be started.
- The tutor on a pseudo-terminal: editing, history, pasting, colors, Ctrl-C, Ctrl-D, Ctrl-Z and a
  closed window. How a half-typed line looks isn't tested.
- That every puzzle can be solved by its hints, after any detour that hasn't lost it, and that no
  orders save one that has been declared lost. The detours are random, or chosen by hand.
- That a lost wiring puzzle's reason names what the losing order took away, and no earlier exit.
- That losing a puzzle counts as one mistake, which stays after an undo.
- That the first eight topics' seeds give the puzzles that they did before there was a ninth.
- That a simulated student with one wrong belief gets mostly puzzles about it.
- Which topic a mistake is put down to, reading orders and predictions, the wording of the feedback,
  drawing a ticket, and saving progress.
