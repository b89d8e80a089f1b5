# Pipes in Slow Motion

This is a Linux tutor for students who can't see why a pipeline hangs, or why a reader never reaches
the end of its input. It starts real processes on real pipes. You order each call, predict what will
happen, and then see what did. Its puzzles concentrate on the mistakes that you keep making.

## Playing a puzzle
Build the tutor with `stet build`, and run it in a UTF-8 terminal:

    tmp/main --topic broken-pipe --seed 1

Until you have a mark, it begins by listing what you can type. Then it draws the pipe, the processes
and your goals. Your pids will differ from these.

```text
An order names a process, a call and an end. In the picture, wc:3 is wc's end 3.
  NAME read END COUNT   read up to COUNT bytes         wc read 3 10
  NAME write END TEXT   write the rest of the line     cat write 4 hello
  NAME fill END COUNT   write COUNT bytes in one call  cat fill 4 70000
  NAME close END        close one end                  cat close 4
  NAME exit             exit, which closes every end   cat exit
  NAME interrupt        give up a blocked call         wc interrupt
  NAME pipe             make a new pipe                sh pipe
  NAME fork CHILD       start a child with every end   sh fork cat
  NAME dup2 OLD NEW     close NEW, and copy OLD to it  cat dup2 4 1
Each process has its own numbers, 0 to 63. At first, 0 to 2 are the terminal.
When several processes are blocked on one pipe, the first to block goes first.
A full pipe gets its room back a page at a time, which is usually 4,096 bytes.
Type undo to take back your last order, and again for the one before.
You can also type hint, show, restart, skip, progress, help or quit.

Puzzle 1
The pipeline is seq | head -c 13.
seq has far more to say than head wants. Get it to notice.

       writing ends: seq:4 ───────────────────────────────────────────────┐
  ┌── pipe a, which holds up to 65,536 bytes ─────────────────────────────▼┐
  │ 012345678901234567890123456789012345678901234567 and 65,488 more       │
  └─┬ 65,536 written - 0 read = 65,536 queued ─────────────────────────────┘
    └▶ reading ends: head:3

  seq     pid 4101     blocked writing to pipe a, 65,536 of 111,610,000 bytes in
  head    pid 4102     ready

  Goal [ ] head reads 13 bytes from pipe a (13 to go)
  Goal [ ] seq learns from a write that pipe a is broken

Type an order, or else help, hint or quit.
```

In each turn you give an order, and then predict what the calls will do. Here head reads its bytes,
and seq stays blocked.

```text
order> head read 3 20
What will head's read do?
Answer blocks, eof, or the number of bytes that it gets.
predict> 20
seq is blocked writing to pipe a, 65,536 of 111,610,000 bytes in. What next?
Answer ok, blocks or epipe.
predict> blocks

       writing ends: seq:4 ───────────────────────────────────────────────┐
  ┌── pipe a, which holds up to 65,536 bytes ─────────────────────────────▼┐
  │ 012345678901234567890123456789012345678901234567 and 65,468 more       │
  └─┬ 65,536 written - 20 read = 65,516 queued ────────────────────────────┘
    └▶ reading ends: head:3

  seq     pid 4101     blocked writing to pipe a, 65,536 of 111,610,000 bytes in
  head    pid 4102     ready

  Goal [x] head reads 13 bytes from pipe a
  Goal [ ] seq learns from a write that pipe a is broken

head's read returned 20 bytes: 01234567890123456789
seq is blocked writing to pipe a, 65,536 of 111,610,000 bytes in.
✓ Right about head. Bytes were queued, so the read took 20 of them.
✓ Right about seq. There's no room, and a reading end is still open in head.
  Linux stores a pipe in pages, and frees one only when all of it has been read.
```

When head exits, the last reading end closes, and that solves the puzzle.

```text
order> head exit
seq is blocked writing to pipe a, 65,536 of 111,610,000 bytes in. What next?
Answer ok, blocks or epipe.
predict> epipe

       writing ends: seq:4 ───────────────────────────────────────────────┐
  ┌── pipe a, which holds up to 65,536 bytes ─────────────────────────────▼┐
  │ 012345678901234567890123456789012345678901234567 and 65,468 more       │
  └─┬ 65,536 written - 20 read = 65,516 queued ────────────────────────────┘
    └▶ reading ends: all closed

  seq     pid 4101     ready
  head    pid 4102     exited

  Goal [x] head reads 13 bytes from pipe a
  Goal [x] seq learns from a write that pipe a is broken

seq's write met a broken pipe (EPIPE) after 65,536 bytes.
A blocking write() would return that count, and the next one would fail.
✓ Right about seq. No reading end is left. Most programs would be killed by
  SIGPIPE for writing.
Solved!
Once every reading end is closed, a write fails, even one that was blocked.
To repeat that puzzle: --topic broken-pipe --seed 1
Press Enter for another puzzle, or type quit.
next> quit
```

If you're stuck, `hint` gives the topic's rule, and then an order to try. Type `back` in place of a
prediction to withdraw an order. A count may have commas, as in `65,536`.

If you make a goal impossible, the tutor says why, and counts that as one mistake. You can `undo`
there, or at any `order>`, as far back as the attempt's first picture. The earlier picture comes
back with new pids. An undo costs nothing and your marks stay, and an order that you give again is
marked like any other.

Between attempts the tutor pauses at `next>`, and only a blank line goes on. You can also type
`help`, `progress` or `quit` there.

There are other ways to start it:

    tmp/main                      # Your mistakes choose the puzzles.
    tmp/main sandbox --pipes 2    # Three processes share the pipes, and there's no goal.
    tmp/main sandbox --alone      # sh is alone, for you to wire up a pipeline.
    tmp/main progress             # This shows how you're doing in each of the nine topics.

A topic and a seed give the same puzzle to a whole class. Your marks are kept in
pipes-in-slow-motion/progress.json, under `$XDG_STATE_HOME` or else ~/.local/state.

## What's proved
The tutor keeps a record of the pipes, from which it draws the picture and takes the right answers.
The proofs are about that record, and the tutor's dealings with its children. They don't cover what
a child really does, how text is typed or printed, or the writing of the progress file.

- Each pipe is drawn once, with as many bytes as were written minus those read, and never more than
  it can hold. Those totals grow only by what a child reports, and bytes leave in order.
- End of input is drawn, given to a read or taken for the right answer only when the pipe is empty
  and every copy of every writing end is closed.
- The first processes begin with one copy of every end. After that, ends change only once an order
  is reported done, and just as that order says.
- A live process that isn't blocked may use, copy or close any end that it holds. Its `pipe` or
  `fork` is refused only for breaking a limit, or for a bad or used name.
- A call is left blocked only if the kernel has just said that it would block, or it's a write that
  has been tried and is behind an older one. Such a write moves no bytes.
- A blocked read has an empty pipe and an open writing end. A blocked write has bytes ahead of it
  and an open reading end, and a write that fits in an empty pipe never waits. That any other pipe
  has no room is the kernel's word alone.
- No time limit can stand in for a child's reply or its exit, and no reply that agrees with the
  record is refused.
- The right answer is `blocks` just when the call is still blocked, and otherwise it's how the call
  ended. A yes, a no or a number of ends follows the record.
- A prediction is marked only after its order is carried out. The right answer gets a ✓, and any
  other gets a ✗, except for the `ok` that's described under Limits.
- An order's predictions save a mistake just when one of them gets a ✗. A saved mark joins its own
  topic's last eight. A topic with more mistakes there has more chances in the draw, and every topic
  has some.
- A wiring goal is met only if the writer has put enough bytes in a pipe through its 1, and that
  pipe is empty and has no writing end.
- An order is noted for `undo` only if you typed it and it was carried out. Each `undo` takes back
  at most the latest one, repeats the others once each in order, and never saves or changes a mark.
- Nothing is set up after a pause unless its last line was blank or `undo`.
- No prompt takes an entry that has more than one line that isn't blank.
- No pipe gets into the record unless its measured capacity is the one that it's drawn with.

Three things are checked as the tutor runs. The reply to each read and write has to agree with the
record. After each reply and before each picture, no child may have died. An undo's new pipes have
to match the old ones in capacity, and in the bytes that each order put in. If a check fails, the
turn goes unmarked and the puzzle starts again.

## What's only tested
- The printed picture matches the real pipes, their capacities and the ends that each real process
  holds, after random orders. Every copy of an end is printed within 80 columns.
- Calls end as real blocking ones do, apart from the two differences under Limits. The orders are
  random with one call blocked, and chosen by hand with two. The read that blocked first goes first.
- An order raises the questions that a plain model does. With up to six writes blocked, each one's
  reason agrees with the picture, and so does the mark for an `ok`.
- The tutor outwaits a stopped child, and says that it's waiting. The longest stop is 12 seconds in
  real time, and in simulated time 63 years, or 23 hours during an exit.
- A child that's killed or can't start costs no mark, and no process outlives its puzzle or the
  tutor.
- The hints solve every puzzle after any detour that hasn't lost it, and no orders save a lost one.
  The rest of judging goals, the reason for a loss and its one mistake are only tested too.
- An undo goes back only within its attempt, and brings back the picture, the goals and the real
  ends and bytes. Later orders go as if the undone one had never been given.
- Each mark is put down to the right topic and saved once, and a student with one wrong belief gets
  mostly puzzles about it. The first eight topics' seeds give the puzzles that they always have.
- Orders and predictions are read as they should be, and the prompts, pauses and feedback say what
  they should. The example above runs as shown.
- Editing, history, pasting, colors, Ctrl-C, Ctrl-D, Ctrl-Z and a closed window work on a
  pseudo-terminal. How a half-typed line looks isn't tested.
- On an account that's short of pipe pages, each pipe is drawn with its real capacity or refused.
  That's slow/few_pipe_pages.py, which is run by hand since it uses up the account's pages.

## Limits
There can be 26 pipes and 8 processes, counting those that have exited. A child's name is one to
seven lowercase letters. Each process has the numbers 0 to 63, and only a dup2 can replace the
terminal, which isn't drawn. A paste with more than one line that isn't blank is refused.

There's no redo. An undo repeats your earlier orders on new processes, so it takes some seconds
after hundreds of orders that each move a pipeful.

Only each topic's last eight marks are kept. So an order with more than eight predictions in one
topic keeps only its last eight. Marks belong to the Linux account, and students who share one
should each set `XDG_STATE_HOME` to a folder of their own, every time that they run the tutor.

Linux gives out a pipe's room in whole pages, which the picture doesn't show. So a write can be left
blocked although the picture has room for the rest of it. If you predicted `ok`, and the order was
that write or a read, the tutor says why and doesn't mark or save that prediction. Each blocked
write is judged alone, even one that's waiting behind another.

The children never really sleep in a call. The tutor tries each blocked call again after every
order, so with two writes blocked on one pipe, its right answer can differ from Linux's in two ways.
The older write goes first until it's done, where real writers tend to take turns. And they may
share a page, where a sleeping write() would wait for one of its own.

All of an attempt's pipes need the capacity that a new pipe has as it begins. Linux makes new pipes
smaller once an account has too many open. If all are small, the tutor draws them so. If one
differs, it says so and starts the puzzle again, or ends with code 1 if the attempt has no picture
yet. Very near an account's limit of pipe pages, `pipe` can be refused after every restart. Closing
other programs can free some pages.

You can check the picture with `ls -l /proc/PID/fd`, which has the same ends of the same pipes. But
its numbers and parents can differ:
- Only the ends that the first processes began with have the picture's numbers. Such a number points
  at /dev/null once the process has closed every copy of that end.
- A dup2 adds no real descriptor. The real one keeps its old number until its last copy is closed.
- Each real end has a twin under another number, which closes with it.
- The real 0 and 1, and a twin of 1, are pipes to the tutor, and the real 2 is /dev/null.
- Every process's real parent is the tutor, even after a `fork`.

**Don't open an end there,** as `cat /proc/PID/fd/3` would. The picture and the marks cover only the
tutor's own processes, so they can then be wrong until a reply contradicts the record.
