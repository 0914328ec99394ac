# Reviews

## 2027-01-06, at 1e05ac9

### Bug
**If the survey is a named pipe, quitting hangs, and the edits are lost.** It's an unusual way to open
a survey, and the only bug found.

    mkfifo p.cave
    echo 'A0 A1 90 0 10' > p.cave &
    tmp/main p.cave

Press `a`, type `A1 A2 0 0 5`, and press Enter, Esc and `q`.

- **Right:** the notebook goes to `unsaved-1.cave`, a message says so, and the exit code is 1, as
  NOTES.md has it for a file that can't be saved (and see rule 8). `tmp/main <(cat pot.cave)` does just
  that. Refusing to open the pipe would lose nothing either.
- **Seen:** the survey opens, and after the edit the top line says NOT SAVED. After `q` the screen is
  blank, and the program was still running a minute later. Ctrl-C or SIGTERM then ends it, with no
  rescue file, no message and nothing printed, so the new shot is nowhere.

### For the owner to decide
README.md or NOTES.md allows each of these, but they could hurt a caver.

1. **A wrong fix, name or setting gets a good reading called the "Likely blunder",** with no other
   suspect. The screen says to check names and fixes only when nothing is blamed, and README.md's
   warning leaves out fixes. Should the screen warn here too?
   - `fix A 0 0 0`, `fix C 10 15 0`, `A B 90 0 10`, `B C 0 0 10`, with the fix's 15 a slip for 10, blames
     B-C's tape: `10 → 15.00 leaves 0.00 m`.
   - `A B 90 0 10`, `B C 0 0 10`, `C D 270 0 10`, `D B 180 0 10`, with the last B a slip for A, blames
     C-D's tape: `10 → 0.10 leaves 0.10 m`.
   - `A B 90 0 10`, `B C 0 0 10`, `trip`, `C A 225 0 46.4`, with `set units feet` forgotten, blames C-A's
     tape: `46.4 → 14.14 leaves 0.00 m`.
2. **The top line still says `Saved` after something else has replaced the file** with one that lacks
   the new lines. Quitting does rescue them, but a power cut before then would lose them. Should the
   file be watched?
3. **A file that's cut short in a number opens with no warning.** If it ends `A1 A2 0 0 1`, with no line
   break, the tape is 1 m, whatever came after. Should a missing last line break be pointed out?

### What was tried, and held
- **Survey:** 30,000 small caves with one planted blunder, and with fixes, plumbs, backsights, feet and
  corrections, against a separate model in Python. Least squares and every gap agreed. Each of 32,714
  corrections left the gap that it promised, and made no way round bad. In 600 larger mazes, a backward
  compass was named for every bad loop. These went through a throwaway caller of `Survey.of`.
- **Size:** long rings, 20,000 bad backsights, 500 fixes and 1,000 repeats of one shot each open within a
  second. The slowest was a grid of 100,000 shots and 50,000 loops, at 6 s.
- **Keys:** 150 runs of 400 random keys, renames, joins and extreme readings, with resizes. None
  panicked, and undoing everything gave the first file back. Also pastes, and keys under the help.
- **Text:** tabs, CRLF, a byte-order mark, Latin-1, UTF-16, odd numbers, and a comment of 70,000 letters.
- **Files:** a missing folder, a dangling link, a hard link, odd names, pipes, and a file replaced in use.

## 2027-01-06, at 8bffdc3
A second look at the same code, where the review above didn't go.

### Bugs
Both need a very large cave with loops on many levels. This makes one, as `python3 gen.py 25 > p.cave`.
It has 45,000 shots, under half the size that README.md says is tested.

    import itertools, sys
    for x, y, z in itertools.product(range(int(sys.argv[1])), repeat=3):
        if x: print(f"{x-1}_{y}_{z} {x}_{y}_{z} 90 0 5")
        if y: print(f"{x}_{y-1}_{z} {x}_{y}_{z} 0 0 5")
        if z: print(f"{x}_{y}_{z-1} {x}_{y}_{z} - 90 5")

**1. Closing the terminal during a slow edit loses entered lines.** Open that cave, press `a`, type
`0_0_0 NEW 10 0 5` and press Enter. A second later, while the screen is frozen, close the terminal or
send SIGTERM.

- **Right:** the line is in the file, or in a rescue file, by rule 8 and NOTES.md's check at exit after
  a signal. It is with `gen.py 5`. Ctrl-C keeps it in the large cave too, after a wait of 51 s.
- **Seen:** the program ends 5 s later, with the file unchanged and no rescue file. After SIGTERM it
  prints `stopped: the grace period after a signal ran out`, and nothing about the notebook. If the top
  line already said NOT SAVED, because something else had changed the file, the earlier unsaved lines
  are lost too.

**2. Such a cave takes up to minutes to open, and an entered line costs as much again.**

- **Right:** seconds, as for the flat grid of 100,000 shots above, since shots are typed one after another.
- **Seen:** that cave takes 55 to 60 s to open, and freezes for about 50 s on adding one dead-end shot.
  `gen.py 32`, of 95,232 shots, hadn't opened after five minutes.

A real cave has far fewer loops than these, but it doesn't take so many. A crowded, made-up cave of
winding passages, with 97,679 shots and 3,519 loops, took over 20 s to open, and lost its line as in
bug 1. With 7,780 loops, adding a line took 35 s. One of 49,000 shots and 2,904 loops opened in 1.3 s.

### For the owner to decide
1. **A wrong tape that's copied into the backsight gets a good reading blamed, or nothing.** README.md
   warns of several blunders together, but to a caver who measures the tape once, this is one mistake.
   In `A B 90 0 15`, `B A 270 0 15`, `B C 0 0 10`, `C D 270 0 10`, `D A 180 0 10`, with 15 a slip for 10,
   the only "Likely blunder" is C-D's tape. Without the backsight, A-B and C-D are shown as a tie. Where
   every shot had a backsight, nothing was blamed for the worst loop in 4,217 of 4,221 such caves. Should
   the same tape on a shot and its backsight be tried as one reading?
2. **Alt-Backspace in a prompt throws away what's typed, and the next letters are commands.** Many people
   use it to rub out a word. Open `A B 0 0 5`, `B C 0 0 5`, press `a`, type `C D 0 0 5 # tight`, press
   Alt-Backspace and type `oxbow`. The `x` removes A-B, the file is saved, and the `b` clears the message.
   Undo helps only if the caver notices before quitting. Should Alt keys leave the prompt open?
3. **The readings show only the first five or six letters of a long name,** however wide the terminal is.
   With `entrance.1`, `entrance.2` and so on, every row begins `entra… entran…`, and two suspects both
   read `entrance.… slope has the wrong sign`. Should the pane grow, or keep the ends of names?
4. **A no-break or ideographic space counts as part of a name.** Rename B to `C` followed by U+00A0, as
   a paste might, and a later `C D 0 0 5` is unconnected, though the names look the same. Should those be
   treated as spaces?

### What was tried, and held
- **Blame:** 24,000 caves of up to 70 stations, with one of seven kinds of blunder, with and without
  backsights and ordinary errors. In all 15,788 whose worst loop was at 5× or more, the true shot was
  among its suspects. These went through a throwaway caller of `Survey.of`, and the rest through tmux.
- **The terminal:** Ctrl-Z with unsaved lines, and then `fg` and `q`, `kill`, `exit` or closing the window.
  Each wrote a rescue file. Also redirected input and output, `--`, a folder and `/dev/null` as the file,
  and that a save keeps the file's mode.
- **The mouse and the prompt:** 40 runs of 300 clicks, drags, scrolls and keys. None panicked, and undo
  gave the first file back. Also editing and pasting lines with tabs, and a paste with no prompt open.
- **The map,** by eye: the sides of the walls, the way a section faces, the scale bar and large coordinates.
- **Size:** 100,000 shots with backsights and 1,120 bad loops, and 50,000 unconnected pieces, each open
  within 2 s. With 20,000 shots with walls from one station, each key takes about a second at 200 by 50.
