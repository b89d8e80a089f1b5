# Pipes in Slow Motion

A Linux tutor for students who can't see why a pipeline hangs. It starts real processes on real
pipes. You order each read, write and close, predict what will happen, and then see what did. Its
puzzles are stuck pipelines, generated around the mistakes that you keep making.

         writing ends: cat:4  sleep:4 ──────────────────────────────────────┐
    ┌── pipe a, which holds up to 65,536 bytes ─────────────────────────────▼┐
    │ lo·world                                                               │
    └─┬ 11 written - 3 read = 8 queued ──────────────────────────────────────┘
      └▶ reading ends: wc:3

## Running it
Build it with `stet build`, and run it in a UTF-8 terminal.

    tmp/main                                 # puzzles, chosen by your mistakes
    tmp/main --topic broken-pipe --seed 1    # the same puzzle for a whole class
    tmp/main sandbox --pipes 2               # three processes, 1 to 26 pipes and no goal
    tmp/main progress                        # the eight topics, and how you're doing in each

| Type | To |
|-|-|
| `wc read 3 10` | have wc read up to 10 bytes from its end 3 |
| `cat write 4 hello` | write the rest of the line |
| `cat fill 4 70000` | write that many bytes |
| `cat close 4`, `cat exit` | close one end, or exit and so close them all |
| `wc interrupt` | give up a blocked call, as a signal would make it |
| `hint`, `show`, `restart`, `skip`, `progress`, `help`, `quit` | steer the lesson |
| `back` | take an order back, in place of a prediction |

To solve the broken-pipe puzzle above, type `head read 3 20` and predict `20` and `blocks`. Then
type `head exit` and predict `epipe`.

Your recent answers are kept in pipes-in-slow-motion/progress.json, under `$XDG_STATE_HOME` or
~/.local/state.

## How it works
Each child is a copy of this program, which inherits its ends under the numbers in the picture. It
uses them without blocking, so "blocked" means that the kernel has just answered EAGAIN, and never
that a timer ran out. After each order, every blocked call is tried again, oldest first. The tutor
waits as long as a child takes, and checks each reply against its own record of the pipe. The
picture and the yes-or-no answers come from that record.

You can check the picture with `ls -l /proc/PID/fd`. There each open end also has a non-blocking
twin with a higher number, which closes with it, and a closed end points at /dev/null.

## What's proved, and what's tested
Proved:
- The bytes that go into a pipe's picture, drawn or counted, number those written minus those read.
  Those totals grow by just what the children report, and bytes leave in the order that they came.
- End of input goes into the picture, is recorded for a read or is the right answer only when the
  tutor's record has the pipe empty with every writing end closed.
- A prediction is marked and saved only after its order has been carried out, and a read has just
  one acceptable reply, however long it takes. Waiting for a real child's reply is only tested.
- A topic with more recent mistakes has more tickets in the draw for the next puzzle, and every
  topic has at least one.

Checked on every read and write: that the kernel's reply agrees with the record. If it doesn't, or
a child has died, the turn goes unmarked and the puzzle starts again.

Only tested:
- That the printed picture matches the real pipes, by /proc and FIONREAD after random orders.
- That the wait for a real child outlasts its being stopped, and that a killed one costs no mark.
- That every puzzle can be solved by its hints, after any detour that hasn't lost it.
- Which topic a mistake is put down to, reading orders, and saving progress.
