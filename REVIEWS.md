# Reviews

## 2027-01-08, of 8639376
One bug, which is minor. Sizes below are for pipes of 65,536 bytes and pages of 4,096.

### Bug: a blocked write passes an older one, and the right prediction gets a ✗
In `sandbox`, with the predictions in brackets:

    ann fork dan        [4]
    dan fill 4 65536    [ok]
    ann write 4 hi      [blocks]
    bob fill 4 8192     [blocks, blocks]
    eve write 4 hello   [blocks, blocks, blocks]
    dan read 3 4096     [4096, ok, blocks, blocks]

**Right answer:** eve stays blocked, and all four predictions get a ✓. bob has been blocked longer
than eve and isn't done. `help` says that the first to block goes first, and NOTES.md and README.md
add "until it's done". By the picture, ann and bob take all the room. Real blocking calls left eve
blocked too, in five runs of five.

**What it did:** "eve's write finished, with 5 bytes written", with bob still at "0 of 8,192 bytes
in". It said "✗ Wrong about eve", and saved a mistake under full-pipe.

NOTES.md lets a write share the page where the one before it ended, as eve's does. I don't read that
as leave to pass an older blocked call, and nothing that the student is shown suggests it.

### For the owner to decide
I saw each of these. They're all deliberate or written down, but can hurt a student.
1. **A prediction that's right on Linux can get a ✗.** `eve fill 4 65536`, `ann write 4 hi`,
   `bob write 4 yo`, `eve read 3 4096`. With real blocking calls, bob stays blocked. Here he shares
   ann's page, so `blocks` is saved as a mistake. Should it go unmarked, as an `ok` can?
2. **A stray word at the pause after a loss throws away the undo.** With `--topic wiring --seed 3`,
   lose by `sh fork printf` and `sh fork wc`. Then `Undo`, `help`, `hint` or `progress` acts as
   Enter, and `undo` says "Nothing to undo." The student has to type every order again.
3. **An outsider's end can cost a mark.** Hold ann's /proc/PID/fd/4 open, and close 4 in ann, bob
   and eve. The picture says "(end of input)", and the true answer `no` gets a ✗. After an outsider
   reads the bytes, `show` still draws them. Only README.md warns of this, and the tutor doesn't.
4. **Undo can wash out a mistake.** After a ✗ for `ann read 3 5`, eight rounds of `undo` and the
   same order, with the answer just seen, leave own-writer at ✓✓✓✓✓✓✓✓ and its lowest share.

### What else I tried, and found no fault in
- 3,900 puzzles of all nine topics on real processes, with random detours, 9,800 undos and 1,500
  losses. Each picture in play matched /proc and FIONREAD. Each undo brought back the picture and
  the goals, and left the progress file alone. The hints then solved every puzzle.
- The limits: 26 pipes, 8 processes, forks with all 64 numbers in use, counts of 2^63 - 1, and 400
  forks each undone. A typed line of 1 MB took 2 seconds, and one of 20 MB took 34.
- Control characters, bad UTF-8 and tabs in a write, and processes named `undo`, `quit` and `back`.
- Twelve kinds of signal to a child, a stopped child with Ctrl-Z and Ctrl-C, 200 idle seconds, few
  descriptors, closed standard streams, the program's file replaced, and piping it into itself.
- A terminal: typing ahead, a paste of 70,000 bytes, `TERM=dumb` and `| tee`.
- Eight tutors saving at once, a damaged or cut progress file, and odd values of `XDG_STATE_HOME`.
  A linked folder works. A progress.json that's a link out of its folder ends the tutor with
  "access is denied".

Not tried: an account that has used up its allowance of pipe pages, so that its pipes differ in
capacity. I ran as root, which has no such limit.

## 2027-01-08, a second review, of 9dbc696
No new bug. The one above is still there, and can cost more than it says.

### More on that bug: the write that's passed can get a ✗ too
In `sandbox`:

    ann fork dan        [4]
    dan fill 4 65536    [ok]
    ann write 4 hi      [blocks]
    bob fill 4 4100     [blocks, blocks]
    eve write 4 hello   [blocks, blocks, blocks]
    dan read 3 4106     [4106, ok, ok, blocks]

**Right answer:** no ✗. ann finishes, and eve stays blocked behind bob. The picture then has room
for bob's 4,100 bytes, so his `ok` goes unmarked (NOTES.md, rule 7), as it does without eve's write.

**What it did:** eve passed bob, which left room for 4,099. It said "✗ Wrong about bob" and
"✗ Wrong about eve", and saved two mistakes under full-pipe.

### For the owner to decide
I saw each of these. None breaks a written rule, but each can hurt a student.
1. **A lost wiring puzzle can blame the wrong order.** With `--topic wiring --seed 1`, type
   `cksum interrupt`, `printf exit` and `cksum close 0` [yes]. It says "No pipe can take the bytes
   from printf's 1 to cksum's 0, and printf has exited." But the bytes had all arrived, and the exit
   was harmless. The mistake was to close cksum's 0 before end of input, which it doesn't mention.
2. **Pasted orders become a write's text, and cost a mark.** At a terminal, in `sandbox`, type
   `bob read 3 100` [blocks]. Paste the two lines `ann write 4 hello` and `ann close 4`, and predict
   `ok` and `5`. It writes 17 bytes, closes nothing, and gives bob's `5` a ✗. NOTES.md says that a
   paste is one entry, but `help` and README.md say that a write takes "the rest of the line".
3. **Pipes that are smaller than the measured one are explained wrongly.** Linux makes new pipes
   small once an account has used up its pipe pages. I imitated that by resizing each new pipe to
   8,192 bytes, after the tutor had measured 65,536. After `sh pipe` and `sh fill 4 8192`,
   `sh write 4 hi` blocks under "holds up to 65,536 bytes", and the tutor blames part-empty pages.
   `--topic full-pipe --seed 1` ends with code 1, and "Something outside the tutor has used or held
   one of its pipes." No mark was wrong. README.md lists equal capacities as assumed.
4. **A mistake can be forgotten in the turn that makes it.** In `sandbox --pipes 9`, give
   `ann fork k` [3, and then 4 eight times]. The ✗ is shown, but the saved wiring marks are eight ✓.

### What else I tried, and found no fault in
- A student who predicts from the picture alone, with up to four calls blocked at once. In 142,000
  random orders there were 50 ✗ marks, all in turns where a write passed an older one.
- 16,000 sessions under load, with a child, a stand-in or the tutor killed or stopped at a random
  instant of a fork, a write, an exit or an undo. None gave a ✗, a damaged progress file or a
  process that stayed. Nor did stopping the tutor for five minutes in the middle of a long reply.
- Every pipe resized to 4,096, 8,192 or 1,048,576 bytes. The hints solved 135 puzzles of 135.
- Starting with signals ignored or blocked, 256 MB of address space, one core, extra descriptors,
  no `HOME`, a deleted working folder, or without each of five newer system calls.
- A full disk, and a kill during a save. After the kill, the earlier marks were still there.
- Every control key, Alt keys, stray escapes, windows from 0 by 0 up, a resize with a half-typed
  line, Ctrl-Z with no shell above, and `bg`. CRLF, a byte-order mark, and every kind of space.
- 300 printed seeds, each of which repeated its puzzle. 1,200 reads of a pipeful in one puzzle took
  250 MB, and an undo after them took under 2 seconds.

Not tried: an account other than root, or one that has really used up its pipe pages.
