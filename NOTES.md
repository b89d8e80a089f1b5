# Notes

## Open questions
None.

## Rules that must always hold
1. The bytes that I see in a pipe are the bytes written to it minus the bytes read from it.
2. I see end of input only when the pipe is empty and every copy of every writing end is closed.
3. My prediction is never marked wrong because a child was slow, however slow, or because it died.
4. What I'm shown really happened, to real processes on real pipes.
5. Every puzzle can be solved by its hints, after any detour. I'm told as soon as I've made mine
   impossible, and no sooner.
6. The more often I've made a mistake lately, the more puzzles I get about it.
7. If the picture has room for the rest of my write, expecting it to finish, on that write or on a
   read, never counts against me.
8. Any other wrong prediction still gets its ✗, and counts.
9. A process has an end only if it began with it, made it, copied it or got it at its fork, and
   hasn't closed it since. The real process holds just the pipe ends that I'm shown.
10. No process outlives its puzzle or the tutor.
11. An undo takes back just one order, and only one of mine.
12. An undo never adds, removes or changes a mark.
13. A blocked write never passes an older one on its pipe.
14. A pause ends for no line but a blank one, `undo` or `quit`.
15. Every pipe that I'm shown has the capacity that it's drawn with.

## Other rules
- A write with no reader fails with EPIPE, and its process lives on. The tutor says that SIGPIPE
  would normally have killed it.
- The call that has been blocked longest goes first, until it's done or interrupted. A newly ordered
  write still takes any room that Linux gives it, even while an older one is blocked.
- A blocked write is said to have no room only if the picture has none for the rest of it. Otherwise
  it's said to wait behind the older writes on its pipe, or with none, for a whole page.
- Two blocked writes may share a page. One of less than a page uses the room on the page where the
  write before it ended, if it fits, so it or a later write can finish one page sooner.
- The picture and the marks cover the tutor's own processes, and not an outsider's bytes or ends.
- The student is the Linux account.
- A blocked process takes no order but `interrupt`. What an interrupted write had put in stays in.
- An order on a closed end, or on the wrong kind of end, is explained and isn't marked.
- The student predicts the ordered read or write, and each blocked call on the same pipe. For a
  close with nobody blocked, they predict whether the pipe will be at end of input, or broken.
- A dup2 onto another copy of the same end still closes that copy, so its question is asked too.
- An exit asks about its ends from the lowest number up, and asks no question twice.
- A forked process has the terminal under the numbers where its parent still had it.
- A write whose last reader leaves partway counts as `epipe`. The tutor says that a blocking write()
  would return its short count first.
- `write` adds no newline. A space is drawn as `·`, and any other unprintable or non-ASCII byte as `▒`.
- `write` drops the spaces around its text. Input that isn't UTF-8 becomes U+FFFD, which is 3 bytes.
- At a terminal, Ctrl-C and Ctrl-D leave without marking the turn.
- A line of nothing but spaces is blank, even if they're Unicode's, such as no-break spaces.
- A goal counts bytes. It doesn't look at what they are or who wrote them, and extra ones are fine.
- A wiring goal counts what a blocked, interrupted or broken write has put in. Its writer and reader
  are whichever processes get those names, whoever forks them.
- A lost wiring puzzle's reason names what the losing order took away: an end, bytes, room for a
  process, or the last chance of a new pipe. If several pipes would have done, it names the one with
  which I'd got furthest.
- A puzzle's processes end as soon as it's solved, lost or left, before the tutor waits for Enter.
- Losing a puzzle counts as one mistake in its topic. Hints, undos, restarts and skips cost nothing.
  Losing it again after an undo is another mistake.
- Only a line that's just `undo` is an undo. It names the order as I typed it, with U+FFFD for each
  control character. It doesn't take back a hint, so my next hint is still an order to try.
- If an undo's new processes can't start or die, or their pipes have another capacity or take other
  amounts than the old ones did, the tutor says so and restarts the puzzle.
- Each topic's last 8 answers count, including those in the sandbox. A topic has 1 + 4 × misses²
  tickets in the draw, or 3 while it's untried. Rightly expecting a write to finish at once isn't
  recorded.
- After 2 seconds the tutor says that it's still waiting for a child, and goes on waiting.
- A child that can't start or dies before a puzzle's first picture ends the tutor with code 1. After
  that, a fork or a pipe that the system refuses leaves the turn unmarked, and restarts the puzzle.
  A pipe of another size counts as refused. A restart goes by the size that new pipes have by then.
- A progress file that's damaged or can't be saved ends the tutor with code 1, and is left as it is.
