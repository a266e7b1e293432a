# Continuous Beam Explorer

This is a terminal program for engineering students. You slide supports and loads along a beam, and the reactions, shear, bending moment and deflection change with every keypress. A beam can have any number of pinned and fixed supports, hinges, point loads, couples, and uniform or sloping spread loads.

## Try it
You need Stet to build it, and a UTF-8 terminal whose font has braille. A size of 80 by 24 is enough, and a larger one gives finer plots.

    stet build
    tmp/main

If the folder has no beam.json, the program starts with an example: two 5 m spans under 10 kN/m. The middle support is selected, and the moment over it is -31.25 kN·m. What happens if it moves to the left?

1. Press `c` to keep this arrangement as a faint comparison.
2. Press Shift-← to slide the support 1 m.

The screen now has these lines, with a plot under each of the three headings:

     Beam 10 m  EI 20000 kN·m²  indeterminate, 1 redundant  step 0.1 m
                                        10 kN/m
     ↓↓↓↓↓↓↓↓↓↓↓↓↓↓↓↓↓↓↓↓↓↓↓↓↓↓↓↓↓↓↓↓↓↓↓↓↓↓↓↓↓↓↓↓↓↓↓↓↓↓↓↓↓↓↓↓↓↓↓↓↓↓↓↓↓↓↓↓↓↓↓↓↓↓↓↓↓↓
     ━━━━━━━━━━━━━━━━━━━╋━━━━━━━━━━━━━━━━━━━━━━━━━━━━━━━━━━━━━━━━━━━━━━━━━━━━━━━━━━
     ▲                              ▲       △                                     ▲
    ↑11.25 kN                  ↑64.583 kN                                 ↑24.167 kN
     Shear V kN, left side up +  max +35.833 at 4 m  min -28.75 at 4 m
     Moment M kN·m, sagging +    max +29.201 at 7.583 m  min -35 at 4 m
     Deflection δ mm, up +       max +0.3543 at 3.177 m  min -4.568 at 7.310 m
     Cursor 2.5 m  V -13.75 kN  M -3.125 kN·m  δ +0.2344 mm
              was  V -6.25 kN  M +15.625 kN·m  δ -1.628 mm
     Selected: pinned support at 4 m

The moment over the support has grown to -35 kN·m. The △ shows where the support stood, and the line that begins with "was" reads the comparison at the cursor (╋). Press `q` twice to quit without saving, or `S` and then `q` to keep the beam in beam.json.

## Keys
| Key | What it does |
|-|-|
| ← → | Slide the selection. Shift takes ten steps |
| ↑ ↓ | Add to or take from a load, at both ends if it's spread. Shift takes ten steps. Below zero a load pushes up, and a couple turns counterclockwise |
| `[` `]` | Narrow or widen a spread load |
| Tab, Shift-Tab | Select another part |
| `p` `w` `s` | Add a point load, a spread load or a support at the cursor |
| `m` `h` | Add a couple (↻ ↺) or a hinge (○) at the cursor |
| `f` | Switch a support between pinned and fixed |
| `=` | Make the spans equal, by moving the inner supports |
| `x`, Delete, Backspace | Remove the selection |
| `,` `.` | Move the cursor |
| `<` `>` | Jump the cursor to the next part, or the next peak or dip of any diagram |
| Enter, `b`, `@` | Type exact numbers for the selection, the beam (length and EI) or the cursor |
| `g` | Change the step: 0.1, 0.01, 0.001 or 1 m, with 1, 0.1, 0.01 or 10 kN |
| `c` | Keep this arrangement as a faint comparison, or drop it |
| `t` | List every part, reaction and peak, including the comparison's |
| `u` `r` | Undo and redo |
| `e` | Go to the next of ten examples |
| `S` | Save the setup |
| `?` `q` | Show the help, and quit |

To make a spread load slope, press Enter and give the kN/m at its right end. Its arrows are doubled (⇓) toward the heavier end.

Two supports can't share a place. A hinge carries shear but no moment. It can stand over a pin or under a load, but not at an end, or in one place with another hinge, a fixed support or a couple. If the supports can't hold the beam, an explanation takes the place of the diagrams.

When you change the length, whatever reaches the right end follows it. The change is refused if it would leave a part where it can't be.

`=` takes three supports or more. The outer two stay, and the others divide the distance between them, each on the millimeter nearest to its exact place, with a half going to the right. Nothing else moves. If a fixed support would land on a hinge, the change is refused.

## Units and signs
Positions are in m from the left end, forces in kN, moments in kN·m and deflections in mm. Arrows show which way loads and reactions act on the beam. Shear is positive when the forces left of a cut add up to an upward one, moment is positive when the beam sags, and deflection is positive upward. Positive values are plotted above the axis.

The beam is an elastic (Euler-Bernoulli) one with one EI, no weight of its own and no axial force. It's solved by the slope-deflection method in exact fractions, which are rounded only to be shown. Where a peak's place is irrational, a zero there still reads 0, and any other value is worked out to 15 digits.

## Saving and quitting
The program works on beam.json, or on a file that you name, as in `tmp/main roof.json`. If a file that you name doesn't exist, the status line says that it's new, and `S` creates it. The program stops with exit code 1 if the file isn't a sound setup, or if its folder is missing, even behind a symbolic link.

Only `S` saves, and it saves the beam alone. It looks at the file first, and the first of these that fits applies:
1. If the file is missing, or holds the beam that's on the screen, `S` saves.
2. If it can't be opened as a setup, `S` writes nothing and says why, however often it's pressed.
3. If it holds a beam other than the one last opened or saved here, or else if you've pressed `e` since then, `S` says so and writes nothing. Another `S` as the very next key saves, if the file's beam is still the same.
4. Otherwise `S` saves at once.

`q` asks first if your latest beam that isn't an example is unsaved, whether that's on the screen or back in the undo history. A beam that `S` refused or failed to save stays unsaved until it's saved, even if you opened it from the file. If the beam seems to be saved, `q` looks at the file, and asks if that's missing, can't be opened or has changed. That look doesn't count as agreeing to replace the file. Another `q` as the very next key always quits.

The file is JSON, with a `length`, a `stiffness` and a list of `parts` like these. Loads are positive downward and couples clockwise. A uniform load needs no `end_intensity`, and is saved without one.

    {"support":{"at":0,"hold":"fixed"}}
    {"hinge":{"at":6}}
    {"point":{"at":3,"force":20}}
    {"couple":{"at":2,"moment":30}}
    {"spread":{"from":2,"to":10,"intensity":6,"end_intensity":18}}

## Limits
- Every number in a setup has at most three decimals, and is at most 1,000,000,000 in size.
- Two peaks at irrational places that agree to 14 digits may count as a tie.
- The cursor stops at the end of the current beam, so it can't read the rest of a longer comparison.
- Nothing marks where two uniform loads meet, unless one is selected. Where spread loads overlap, the arrows are just one load's, and can point against the total. `t` lists them all.
- With hundreds of unequal spans, a key that changes the beam can take a second or more.
- `q` doesn't ask about older beams or ones that you've undone, and Ctrl-C never asks.
- There's no way to save under another name once the program has started, even if its folder has been removed or can't be written to.
- `S` keeps a symbolic link, but it parts a hard link, so the file's other name keeps the old beam.
- A change that's made to the file between the look and the write is lost. So if two copies of the program save at the same instant, both say that they've saved, and the file has only one of the beams.
- `S` and `q` never read a pipe or a device, but they read an ordinary file whole, so a huge one or a stalled disk delays them.

## What is proved
`stet prove` proves these for every input. They're about the program's commands, and not about the keys that run them or the screen that shows them.

- Every part is always on the beam, and no support or hinge is ever where the rules above forbid it. Adding a part is refused only if it would break those rules.
- Adding, changing or removing a part leaves the rest of the beam alone. Sliding keeps a load's size and width, and resizing doesn't move it.
- A new length moves only what reaches the right end, and changes no load's kN, kN/m or kN·m.
- Unless it's refused, `=` puts each inner support on the millimeter described above and moves nothing else, so no two spans then differ by more than a millimeter.
- Each change to the beam is one step, which undo and redo retrace. A refused change leaves the beam and its history as they were.
- The comparison stays as it was kept until you drop it.
- A beam gets no results exactly when some piece of it can move without bending.
- When a row of labels is moved sideways to fit, they keep the order that they were given in, and don't touch.
- The text that's saved reads back as the same beam, if the disk gives back what was written.
- The program saves only to the file that it started with, and only when the rules for `S` allow it, given what it remembers of your keys. The look that `q` takes writes nothing.

The fractions' arithmetic is proved exact too, though that rests on a check, on every call, that reducing one leaves no remainder.

## What is only tested
The results themselves aren't proved. On every solve, the program checks that the reactions leave the beam exactly in equilibrium, and fit every support and hinge. The tests compare the reactions, diagrams and peaks with textbook formulas, and with a separate solver, by Macaulay's method, on random beams with every kind of part.

The keys, the forms, the cursor and everything on the screen are only tested, mostly by pressing keys and reading the screen back. That includes how far a key moves or resizes a part, how numbers are rounded, and which part a label belongs to.

When `q` asks, and what the program remembers of your saves and answers, are tested on random keys while something else changes the file. Tests also show that a damaged file is refused, and that a crash during a save leaves the old setup or the new one. Nothing proves that the program can't crash.

`stet test --scripts` runs all the tests.
