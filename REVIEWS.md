# Reviews

## 2027-01-08, of 8639376
One bug, which is minor. Sizes below are for pipes of 65,536 bytes and pages of 4,096.

### Bug: a blocked write passes an older one, and the right prediction gets a ✗
In `sandbox`, with the predictions in brackets:

    ann fork dan        [4]
    dan fill 4 65536    [ok]
    ann write 4 hi      [blocks]
    bob fill 4 8192     [blocks, blocks]
    eve write 4 hello   [blocks, blocks, blocks]
    dan read 3 4096     [4096, ok, blocks, blocks]

**Right answer:** eve stays blocked, and all four predictions get a ✓. bob has been blocked longer
than eve and isn't done. `help` says that the first to block goes first, and NOTES.md and README.md
add "until it's done". By the picture, ann and bob take all the room. Real blocking calls left eve
blocked too, in five runs of five.

**What it did:** "eve's write finished, with 5 bytes written", with bob still at "0 of 8,192 bytes
in". It said "✗ Wrong about eve", and saved a mistake under full-pipe.

NOTES.md lets a write share the page where the one before it ended, as eve's does. I don't read that
as leave to pass an older blocked call, and nothing that the student is shown suggests it.

### For the owner to decide
I saw each of these. They're all deliberate or written down, but can hurt a student.
1. **A prediction that's right on Linux can get a ✗.** `eve fill 4 65536`, `ann write 4 hi`,
   `bob write 4 yo`, `eve read 3 4096`. With real blocking calls, bob stays blocked. Here he shares
   ann's page, so `blocks` is saved as a mistake. Should it go unmarked, as an `ok` can?
2. **A stray word at the pause after a loss throws away the undo.** With `--topic wiring --seed 3`,
   lose by `sh fork printf` and `sh fork wc`. Then `Undo`, `help`, `hint` or `progress` acts as
   Enter, and `undo` says "Nothing to undo." The student has to type every order again.
3. **An outsider's end can cost a mark.** Hold ann's /proc/PID/fd/4 open, and close 4 in ann, bob
   and eve. The picture says "(end of input)", and the true answer `no` gets a ✗. After an outsider
   reads the bytes, `show` still draws them. Only README.md warns of this, and the tutor doesn't.
4. **Undo can wash out a mistake.** After a ✗ for `ann read 3 5`, eight rounds of `undo` and the
   same order, with the answer just seen, leave own-writer at ✓✓✓✓✓✓✓✓ and its lowest share.

### What else I tried, and found no fault in
- 3,900 puzzles of all nine topics on real processes, with random detours, 9,800 undos and 1,500
  losses. Each picture in play matched /proc and FIONREAD. Each undo brought back the picture and
  the goals, and left the progress file alone. The hints then solved every puzzle.
- The limits: 26 pipes, 8 processes, forks with all 64 numbers in use, counts of 2^63 - 1, and 400
  forks each undone. A typed line of 1 MB took 2 seconds, and one of 20 MB took 34.
- Control characters, bad UTF-8 and tabs in a write, and processes named `undo`, `quit` and `back`.
- Twelve kinds of signal to a child, a stopped child with Ctrl-Z and Ctrl-C, 200 idle seconds, few
  descriptors, closed standard streams, the program's file replaced, and piping it into itself.
- A terminal: typing ahead, a paste of 70,000 bytes, `TERM=dumb` and `| tee`.
- Eight tutors saving at once, a damaged or cut progress file, and odd values of `XDG_STATE_HOME`.
  A linked folder works. A progress.json that's a link out of its folder ends the tutor with
  "access is denied".

Not tried: an account that has used up its allowance of pipe pages, so that its pipes differ in
capacity. I ran as root, which has no such limit.
