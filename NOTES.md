# Notes

## Rules that must always hold
1. The bytes that I see in a pipe are the bytes written to it minus the bytes read from it.
2. I see end of input only when the pipe is empty and every copy of every writing end is closed.
3. My prediction is never marked wrong because a child was slow, however slow, or because it died.
4. What I'm shown really happened, to real processes on real pipes. Each process holds just the pipe
   ends that it's drawn with, and each pipe has the capacity that it's drawn with.
5. Every puzzle can be solved by its hints, after any detour. I'm told as soon as I've made mine
   impossible, and no sooner.
6. The more often I've made a mistake lately, the more puzzles I get about it.
7. A wrong prediction gets a ✗ and counts, with one exception. If the picture has room for the rest
   of my write, expecting it to finish, on that write or on a read, never counts against me.
8. A process has an end only if it began with it, made it, copied it or got it at its fork, and
   hasn't closed it since.
9. No process outlives its puzzle or the tutor. A puzzle's processes end as soon as it's solved,
   lost or left, before the tutor waits for Enter.
10. An undo takes back just one order, and only one of mine. It never adds, removes or changes a
    mark.
11. The call that has been blocked longest goes first, until it's done or interrupted, so a blocked
    write never passes an older one on its pipe.
12. A pause ends for no line but a blank one, `undo` or `quit`.

## Other rules
### Calls
- A blocked process takes no order but `interrupt`. What an interrupted write had put in stays in.
- A newly ordered write takes any room that Linux gives it, even while an older one is blocked.
- A blocked write fills pages as one blocking write() would, except that two may share a page. One
  of less than a page uses the room on the page where the write before it ended, if it fits, so it
  or a later write can finish one page sooner.
- A write with no reader fails with EPIPE, and its process lives on. The tutor says that SIGPIPE
  would normally have killed it. One whose last reader leaves partway counts as `epipe` too, and the
  tutor says that a blocking write() would return its short count first.
- `write` drops the spaces around its text, and adds no newline. Input that isn't UTF-8 becomes
  U+FFFD, which is 3 bytes. A space is drawn as `·`, and any other unprintable or non-ASCII byte as
  `▒`.
- A new pipe's ends get its process's two lowest free numbers. A forked process has its parent's
  ends under the same numbers, and the terminal wherever its parent still had it.

### Predictions and marks
- An order on a closed end, or on the wrong kind of end, is explained and isn't marked.
- The student predicts the ordered read or write, and each blocked call on the same pipe. For a
  close with nobody blocked, they predict whether the pipe will be at end of input, or broken.
- An exit asks about its ends from the lowest number up, and asks no question twice. A dup2 asks
  about the end that it closes, even if that's another copy of the same end. A number of ends counts
  each copy once.
- A blocked write is said to have no room only if the picture has none for the rest of it. Otherwise
  it's said to wait behind the older writes on its pipe, or with none, for a whole page.
- Marks from the sandbox count too, but the ✓ for a write that finishes at once isn't saved. A topic
  has 1 + 4 × misses² tickets in the draw, or 3 while it's untried.

### Goals
- A goal counts bytes. It doesn't look at what they are or who wrote them, and extra ones are fine.
- A wiring goal counts what a blocked, interrupted or broken write has put in. Its writer and reader
  are whichever processes get those names, whoever forks them.
- A lost wiring puzzle's reason names what the losing order took away: an end, bytes, room for a
  process, or the last chance of a new pipe. If several pipes would have done, it names the one with
  which the student had got furthest.
- A loss is a mistake in the puzzle's topic, and losing again after an undo is another. Hints,
  restarts and skips cost nothing.

### Prompts
- A line of nothing but spaces is blank, even if they're Unicode's, such as no-break spaces. After
  an entry of several lines, the tutor asks again.
- Only a line that's just `undo` is an undo. It names the order as it was typed, with U+FFFD for
  each control character. It doesn't take back a hint, so the next hint is still an order to try.
- Of the pauses, only the one after a loss has an order to undo. At any pause, a line that doesn't
  work there gets the tutor's offer again.
- At a terminal, Ctrl-C and Ctrl-D leave without marking the turn.

### Trouble
- After 2 seconds the tutor says that it's still waiting for a child, and goes on waiting.
- A child that can't start or dies before a puzzle's first picture ends the tutor with code 1. After
  that, if the system refuses a fork, a pipe or an undo's new processes, the tutor says so, leaves
  the turn unmarked and restarts the puzzle.
- A progress file that's damaged or can't be saved ends the tutor with code 1, and is left as it is.
