# Continuous Beam Explorer

Slide supports and loads along a beam, and watch the reactions, shear, bending moment and deflection change with every keypress. It takes any number of pinned and fixed supports, internal hinges, point loads, couples, and uniform or sloping spread loads.

    stet build
    tmp/main              # opens beam.json, or an example if there isn't one
    tmp/main roof.json    # the same, with a file of your choice

If you give a name that doesn't exist, the status line says that it's new, and `S` creates it. If its folder is missing too, the program stops with exit code 1. So it does if that name, or beam.json, is a symbolic link into a missing folder. To tell, it begins a save through a link whose file is missing, and abandons it, which leaves nothing behind.

It needs a UTF-8 terminal whose font has braille. 80 by 24 is enough, and a larger one gives finer plots.

The first example is two 5 m spans under 10 kN/m, with the middle support selected. Press `c` to keep it for comparison, and then Shift-← to move that support 1 m. The moment over it goes from -31.25 to -35 kN·m.

| Keys | |
|-|-|
| ← → | Slide the selection. Shift takes ten steps |
| ↑ ↓ | Add to or take from a load, at both ends if it's spread. Below zero it pushes up, and a couple turns counterclockwise |
| `[` `]` | Narrow or widen a spread load |
| Tab, Shift-Tab | Select another part |
| `p` `w` `s` | Add a point load, a spread load or a support at the cursor |
| `m` `h` | Add a couple (↻ ↺) or a hinge (○) at the cursor |
| `f` | Switch a support between pinned and fixed |
| `=` | Make the spans equal, by moving the inner supports |
| `x` | Remove the selection |
| `,` `.` | Move the cursor |
| `<` `>` | Jump the cursor to the next part, or the next peak or dip of any diagram |
| Enter, `b`, `@` | Type exact numbers for the selection, the beam (length and EI) or the cursor |
| `g` | Change the step: 0.1, 0.01, 0.001 or 1 m, with 1, 0.1, 0.01 or 10 kN |
| `c` | Keep this arrangement as a faint comparison, or drop it |
| `t` | List every part, reaction and peak, including the comparison's |
| `u` `r` | Undo and redo |
| `e` | Go to the next of ten examples |
| `S` | Save the setup, as JSON |
| `?` `q` | Help, and quit |

To make a spread load slope, press Enter and give the kN/m at its right end. Its arrows are doubled (⇓) toward the heavier end.

A hinge carries shear but no moment. It can stand over a pin or under a load, but not at an end, or in one place with another hinge, a fixed support or a couple. If hinges let part of the beam move without bending, the program says from where to where.

`=` takes three supports or more. The outer two stay, and the others divide the distance between them, each on the millimeter nearest to its exact place, with a half going to the right. Loads, couples and hinges stay where they are. If a fixed support would land on a hinge, nothing moves, and the status line says why.

## Saving
`S` looks at the file first, and the first of these that fits applies:
1. It's missing, or holds the beam that's on the screen: `S` saves.
2. It can't be opened as a setup: `S` writes nothing and says why, however often it's pressed.
3. It holds a beam other than the one last opened or saved here, or `e` has been pressed since then: `S` writes nothing, and says which. If the very next key is `S`, and the file's beam is still the same, that saves.
4. Otherwise `S` saves at once.

A change that's made between the look and the write can't be seen, and is lost.

`q` asks if your latest beam that isn't an example isn't saved. If it's the one last opened or saved, `q` looks at the file, and says if that's missing, can't be opened as a setup or has changed. The look writes nothing, and doesn't count as agreeing to replace the file. It never reads a pipe or a device. It reads an ordinary file whole, as `S` does, so a huge one or a stalled disk delays the answer. A `q` as the very next key always quits.

A file has a `length`, a `stiffness` and a list of `parts` like these. Loads are positive downward and couples clockwise, and a uniform load has no `end_intensity`.

    {"support":{"at":0,"hold":"fixed"}}
    {"hinge":{"at":6}}
    {"point":{"at":3,"force":20}}
    {"couple":{"at":2,"moment":30}}
    {"spread":{"from":2,"to":10,"intensity":6,"end_intensity":18}}

## Units and signs
Positions are in m from the left end, forces in kN, moments in kN·m and deflections in mm. Arrows show which way loads and reactions act on the beam. Shear is positive when the forces left of a cut add up to an upward one, moment is positive when the beam sags, and deflection is positive upward. Positive values are plotted above the axis.

The beam is an elastic (Euler-Bernoulli) one with one EI, no weight of its own and no axial force. It's solved by the slope-deflection method in exact fractions, which are rounded only to be shown. The place of a deflection's peak, or of a moment's under a sloping load, is usually irrational, so it's kept as the root of a polynomial. Whether a value there is zero is settled exactly, for the comparison too, and any other is worked out to 15 digits, however small it is. Two such peaks that agree to 14 digits may count as a tie.

## How sure is it?
The rules below are proved, and the reactions, diagrams and peaks are tested. The proofs are about the commands themselves. Which key runs which command, what a form does with the numbers that you type, and what reaches the screen are only tested. Nothing proves that the program can't panic.

**Proved**
- *The beam.* Every part is on it, and no two supports share a place. No hinge is at an end, or shares a place with another hinge, a fixed support or a couple. That holds after any key, and for any file that opens. Adding a part is refused only if it would break that. Adding, changing or removing one leaves the other parts, the length and EI alone.
- *Changing a part.* Sliding keeps a load's size and width, and keeps a support pinned or fixed. A part slides exactly as far as it's told, or to the end, if it can be there. Resizing a load doesn't move it, and changes both ends of a spread load equally. Widening keeps its kN/m at both ends. That a load really does grow or widen, and by how much, is only tested. So is where a part goes when it hops over another.
- *A new length* moves just what reaches the right end, and every part keeps its kN, kN/m, kN·m or kind of support. It's refused only if something would be off the beam, a support on another, or a hinge at the end.
- *Equal spans.* `=` spaces the supports equally, to the nearest millimeter, in the same order and still pinned or fixed. No two spans then differ by more than a millimeter, and only the inner supports have moved. With fewer than three supports, or if a fixed one would land on a hinge, it leaves the beam and its history alone. What the status line says, and that a selected inner support stays the selected one, are only tested.
- *Refusals and undo.* A refused command or form leaves the beam and its history as they were. Each change to the beam is one step, which undo and redo retrace.
- *The comparison* stays as it was kept until you drop it.
- *The cursor* is on a whole millimeter after any change to the beam. That it's the nearest one is only tested.
- *Stability.* A beam gets no results, and is called "unstable", exactly when some piece of it between hinges can move without bending. With hinges, the stretch that's found is the leftmost run of such pieces. A held beam's count of redundant reactions is one for each pin and two for each fixed support, less two, and less one for each hinge. That this is never negative for a hinged beam that's held is only tested.
- *Fractions* add, subtract, multiply, divide, order and round to a whole number exactly. That relies on a check, on every call, that reducing one leaves no remainder. That two equal ones are recognized as equal is only tested.
- *Crowded reactions.* When a row of labels is moved sideways to fit, they keep the order that they were given in, and stay apart and on the screen. None is left out if there's room for them all in their long form, as in `↑20 kN @4.8 m`. Choosing a row's labels, measuring them, putting them in their supports' order and deciding which need the long form are only tested.
- *Files.* The text that's saved reads back as the same beam, if the disk gives back what was written. The program writes only to the file that it opened or found missing when it started. Before each write it looks again, and goes on only if the file is missing, or holds the beam on the screen, one that you agreed to replace, or the one last opened or saved with no example chosen since. So a file that can't be opened is left alone. The save that tries a link at the start never finishes. The look that `q` takes writes nothing, and has no complaint exactly when it has just read the same beam from the file. That a file written by hand is read correctly, and that a damaged one is refused, are only tested. So is keeping track of what you agreed to, opened, saved and chose.

**Checked on every solve:** the reactions, carried along the whole beam, leave it exactly in equilibrium, with no deflection at any support, no slope at a fixed one and no moment at any hinge. That check shares the solver's code for the loads, so it doesn't replace the tests below.

**Only tested**
- The reactions and values, against textbook formulas, and for exact equality with Macaulay's method on random beams of up to 17 parts of every kind, with any length, EI and loads. That includes both sides of each jump and both ends.
- The peaks: that they're reached where they're said to be, that none of over a thousand other places goes beyond them, and that the left one of a tie is named.
- That a zero at a peak reads 0, and that a value which is barely more keeps its digits, on beams that are built to have them at round, recurring and irrational places.
- The numbers as they're written, by reading the peaks, the cursor's values and each label back from random beams' screens, at random sizes and with a comparison. The results on the `t` page and the explanations have only examples.
- That `t` lists every part of a random beam, whether or not it's held.
- That no label could be taken for another part's, that a reaction is left out only if no row has room for it, and that any without room are counted.
- That a point load's mark agrees with the label over it, that a sloping load's marks show its direction and its heavier end, and that a hidden couple or hinge is counted.
- That units and signs stay in view, on the `t` page too, that the status line and forms show whole numbers, and that 80 by 24 is enough.
- The keys and forms, including that a refused key or a blank form changes nothing, that undo follows a plain list, and that the cursor jumps to every part and peak.
- That `<` and `>` stop once wherever a diagram turns, and nowhere else but at the ends and the parts.
- The plots and the comparison's scale, on a few examples.
- That `S` saves, asks or refuses as it should, on random keys while something else changes the file.
- That `q` asks about unsaved work, even behind an example, and looks at the file when it should, on random keys while something else changes the file.
- That files from before hinges, couples and sloping loads are read and written as they were.
- That a missing folder is refused, behind a link too, that trying a link leaves nothing behind, and that an unsound file's bad part is named with the right reason.
- That a crash during a save leaves the old setup or the new one.
