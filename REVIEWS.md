# Reviews

## 2027-01-06: independent review
I drove the built program in a real terminal. The reactions and peaks of 2,700 random beams, of every size, had the same digits as a separate exact solver's. I also tried up to 1,000 spans, odd numbers in the forms, pastes, resizing, tiny terminals, doing things twice, and files that were linked, unsound, replaced while open or in a missing folder.

### Bugs, worst first
All seven have since been fixed. They were at 80 by 24, from the first example, unless they say otherwise.
1. **A reaction is printed under the wrong support.** Put 10 kN/m on a 10 m beam with pins at 0, 4, 4.8, 5.4 and 10 m. The pin at 5.4 m pushes up with 87.081 kN, as `t` says. The label that's centered under it is "↓82.755 kN", which is its neighbor's, and nothing says so.
2. **A load can vanish from the picture with no warning.** Press `pp`. Two loads of 10 kN act at 2.5 m, and the reactions add up to 120 kN. The screen shows one arrow and one "10 kN", so a hand calculation from it gives 110 kN. NOTES.md lets a label be left out, but nothing tells the user that one was.
3. **The cursor misses a part that was just added at it.** Press `<s`. The cursor and the new support both say 2.108 m, so the deflection should be 0 and the shear should show its jump. It reads "V -11.316 kN" and "δ -4.456e-5 mm". `<p` misses the jump too.
4. **The last two rows cut numbers short.** At 50 by 30, a load of -1234.567 kN/m from 100.125 m is "from 1…" in the status line and "-1234.5" in its form. NOTES.md asks for whole numbers. With a long path, a failed save loses its reason in the same way.
5. **`<` and `>` do nothing while the beam isn't held.** Press `xx>`. The cursor should jump to the pin at 10 m, as README.md and the help say. It stays at 2.5 m, just when the user has to place a support.
6. **A blank form moves the cursor.** Press `<@` and Enter. The form says "A blank keeps its value", but the cursor leaves the peak, and V goes from -2.327 to -2.33 kN.
7. **80 by 24 isn't always enough.** Take a length of 123456.789 and an EI of 123456789.123, with fixed supports at 12345.678 and 52345.678, pins at 1000.5 and 92345.678, 0.001 kN/m all along, 12.345 kN at 33333.333 and 1234.5 kN at 3333.333. Press `c`, and put the cursor at 12345.678. It should show results, and says "Make the terminal larger. 80 by 24 is enough."

### For the owner to decide
I tried each of these. The first three can lose work.
- `p`, `e`, `q` quits without asking, since an example is on the screen, though `u` would have brought the unsaved beam back. Ctrl-C never asks.
- `S` replaces the file without asking, even with an example, or if something else has written to it since it was opened.
- A file in a folder that doesn't exist opens as a new setup. `S` then fails until the folder is made, and there's no way to save elsewhere.
- A deflection peak's digits are right, but its zeros don't always say whether it's exact. An exact -0.05 mm was written -0.05000, and a place within a nanometer of 3.5 m was written 3.5.
- A file with a load past the end is refused with only `breaks a rule on "length" and "parts"`.
- A key that changes the beam takes 0.03 s with 40 unequal spans, and 2.5 s with 300.

## 2027-01-06: second review, after hinges, couples, sloping loads and `=`
I drove the built program on a terminal. Over 3,100 random beams, with every kind of part and size and many symmetric ties, agreed with a separate exact solver on whether they're held, and on the digits of their reactions, peaks and cursor readings. So did 1,800 of them after `=`, and their saved files had just the right supports moved. I also tried 300 runs of random keys, typed singly and all at once, resizing, odd numbers and pastes in the forms, 1,000 spans, 500 loads, a chain of 199 levers, replacing saved work and getting it back, and files that were linked, doubled, cut short, replaced or removed while open.

### Bugs, worst first
I found one, and it's small. It has since been fixed.
1. **`t` lists no supports while the beam isn't held, though the screen sends you there for them.** At 80 by 24, in the first example, press `h.h@7`, Enter and `s.s.s.s.s`. The beam is unstable, and the last row says "3 unlabeled, see t". Those are the two hinges and the pin at 7.3 m, and the five new pins have only four marks. `t` should list all three, since NOTES.md says that a label with no room "is still listed under `t`". It lists the load and the hinges, and none of the eight supports.

### For the owner to decide
I tried each of these. The first three can lose work.
- `q` asks only about the latest beam. Press `p`, `m`, `e`, ←, `S` and `q`: it quits at once, and the beam from before `e` was never saved. Nor does it ask about work that only `r` leads back to, as after `pmuu`.
- `q` doesn't look at the file. Press `p` and `S`, remove the file, and press `q`: it quits with the beam in no file.
- A name that's a link into a missing folder isn't refused at the start. Every `S` then says "access is denied", and there's no way to save elsewhere.
- Where spread loads overlap, the marks can point against the net load. With 10 kN/m down and then 2 kN/m up, both all along, every mark is ↑. The labels and results are right.
- At a peak that's found numerically, the comparison can read a tiny number in place of 0. Fix a 10 m beam at 0 and pin it at 10 m, with a clockwise 10 kN·m on the pin. Press `c`, move the couple to 5 m, fix the pin, and jump to the deflection's peak at 3.333 m. The comparison's moment there is 0, and reads "+5e-10 kN·m".
- `=` moves nothing if a fixed support would land on a hinge, as with pins at 0 and 12 m, a fixed support at 2 m and a hinge at 6 m. That's the open question in NOTES.md.

## 2027-01-06: third review, of what the second left out
I drove the built program on a terminal. On 491 random beams from 11 mm to 240 m, each with a comparison, I checked the plots dot by dot against a separate exact solver, and stepped along the beam with `>`. The plots and their shared scale agreed, and so did the readings at the stops that were round numbers.

I also tried the ten examples, the help, a long `t` page, the mouse, other terminals' keys, signals, and resizing or suspending in the middle of a form. For files, I tried 27 written by hand, odd names, links, pipes, a folder that was moved or removed, a write that was cut short, and two copies of the program on one file. No key took a second with 700 spans under one load, 150 hinges, 100 overlapping sloping loads, or a terminal of 1,000 by 300.

### Bugs, worst first
I found one. It's very small, and I had to choose the loads to bring it out. It has since been fixed.
1. **A beam that never rises is reported to have an upward peak.** Take a 2 m beam with an EI of 20000, fixed at 2 m, under 21.6 kN/m all along. At 0 m, put 25.2 kN up and a counterclockwise 12.2 kN·m. Its deflection is exactly -0.045 (x - 1/3)² (x - 2)² mm, so the max should be 0 at 0.3333 m. The screen and `t` say "max +2.776e-17 at 0.3333 m", and after `<` the cursor reads "δ -1.389e-20 mm" at that same peak, with the other sign. SPEC.md asks for the true peak. NOTES.md allows such a peak to be wrong only about whether it was rounded.

### For the owner to decide
I tried each of these. The first two can lose work.
- Two copies that save one file at the same instant both say "Saved in beam.json", and both then quit at `q` without asking. The file is sound, and holds only one of the two beams. That happened in 20 tries of 20, with a script pressing the keys. README.md names this gap.
- If the folder that the program was started in is removed and made again, `S` says "no such file or folder", and there's no way to save elsewhere.
- Nothing marks where two uniform loads meet, unless one is selected. On a 10 m beam, 10 kN/m from 0 to 3 m and 20 kN/m from 3 to 10 m are one unbroken row of ↓, and neither label gives its place. `t` has them.
- `<` and `>` pass over a deflection peak that ties with the one that's named. In the first example they stop at both of the moment's, at 1.875 and 8.125 m, and at the deflection's at 2.108 m, but not at its twin at 7.892 m.
- The cursor stops at the end of the current beam, so it can't read the rest of a longer comparison. After `cee`, that's 6 m of the 10.
- If the file has a second hard link, `S` parts the two, and the other name keeps the old beam. Symbolic links are kept.
