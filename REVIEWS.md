# Reviews

## 2027-01-06, at 1e05ac9

### Bug
**If the survey is a named pipe, quitting hangs, and the edits are lost.** It's an unusual way to open
a survey, and the only bug found.

    mkfifo p.cave
    echo 'A0 A1 90 0 10' > p.cave &
    tmp/main p.cave

Press `a`, type `A1 A2 0 0 5`, and press Enter, Esc and `q`.

- **Right:** the notebook goes to `unsaved-1.cave`, a message says so, and the exit code is 1, as
  NOTES.md has it for a file that can't be saved (and see rule 8). `tmp/main <(cat pot.cave)` does just
  that. Refusing to open the pipe would lose nothing either.
- **Seen:** the survey opens, and after the edit the top line says NOT SAVED. After `q` the screen is
  blank, and the program was still running a minute later. Ctrl-C or SIGTERM then ends it, with no
  rescue file, no message and nothing printed, so the new shot is nowhere.

### For the owner to decide
README.md or NOTES.md allows each of these, but they could hurt a caver.

1. **A wrong fix, name or setting gets a good reading called the "Likely blunder",** with no other
   suspect. The screen says to check names and fixes only when nothing is blamed, and README.md's
   warning leaves out fixes. Should the screen warn here too?
   - `fix A 0 0 0`, `fix C 10 15 0`, `A B 90 0 10`, `B C 0 0 10`, with the fix's 15 a slip for 10, blames
     B-C's tape: `10 → 15.00 leaves 0.00 m`.
   - `A B 90 0 10`, `B C 0 0 10`, `C D 270 0 10`, `D B 180 0 10`, with the last B a slip for A, blames
     C-D's tape: `10 → 0.10 leaves 0.10 m`.
   - `A B 90 0 10`, `B C 0 0 10`, `trip`, `C A 225 0 46.4`, with `set units feet` forgotten, blames C-A's
     tape: `46.4 → 14.14 leaves 0.00 m`.
2. **The top line still says `Saved` after something else has replaced the file** with one that lacks
   the new lines. Quitting does rescue them, but a power cut before then would lose them. Should the
   file be watched?
3. **A file that's cut short in a number opens with no warning.** If it ends `A1 A2 0 0 1`, with no line
   break, the tape is 1 m, whatever came after. Should a missing last line break be pointed out?

### What was tried, and held
- **Survey:** 30,000 small caves with one planted blunder, and with fixes, plumbs, backsights, feet and
  corrections, against a separate model in Python. Least squares and every gap agreed. Each of 32,714
  corrections left the gap that it promised, and made no way round bad. In 600 larger mazes, a backward
  compass was named for every bad loop. These went through a throwaway caller of `Survey.of`.
- **Size:** long rings, 20,000 bad backsights, 500 fixes and 1,000 repeats of one shot each open within a
  second. The slowest was a grid of 100,000 shots and 50,000 loops, at 6 s.
- **Keys:** 150 runs of 400 random keys, renames, joins and extreme readings, with resizes. None
  panicked, and undoing everything gave the first file back. Also pastes, and keys under the help.
- **Text:** tabs, CRLF, a byte-order mark, Latin-1, UTF-16, odd numbers, and a comment of 70,000 letters.
- **Files:** a missing folder, a dangling link, a hard link, odd names, pipes, and a file replaced in use.
