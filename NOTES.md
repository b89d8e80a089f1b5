# Notes

## Open questions
- **Should a write with no reader kill the writer?** Here the write fails with EPIPE and the
  process lives on, so that the student can keep experimenting. The tutor says that SIGPIPE would
  normally have killed it.
- **Who goes first when two processes are blocked on one pipe?** Linux leaves that to the
  scheduler, so a slow child could change the right answer. Here the one that has been blocked
  longest goes first.
- **Who is "that student"?** Here it is the Linux account. Students who share one each need their
  own XDG_STATE_HOME.

## Rules that must always hold
1. The bytes that I see in a pipe are the bytes written to it minus the bytes read from it.
2. I see end of input only when the pipe is empty and every writing end is closed.
3. My prediction is never marked wrong because a child was slow, or because it died.
4. What I'm shown really happened, to real processes on real pipes.
5. Every puzzle can be solved, and I'm told as soon as I've made mine impossible.
6. The more often I've made a mistake lately, the more puzzles I get about it.
