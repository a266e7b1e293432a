# Continuous Beam Explorer

Slide supports and loads along a beam, and watch the reactions, shear, bending moment and deflection change with every keypress. It takes any number of pinned and fixed supports, point loads and uniform spread loads.

    stet build
    tmp/main              # opens beam.json, or an example if there isn't one
    tmp/main roof.json    # the same, with a file of your choice

It needs a UTF-8 terminal whose font has braille. 80 by 24 is enough, and a larger one gives finer plots.

The first example is two 5 m spans under 10 kN/m, with the middle support selected. Press `c` to keep it for comparison, and then Shift-← to move that support 1 m. The moment over it goes from -31.25 to -35 kN·m.

| Keys | |
|-|-|
| ← → | Slide the selection. Shift takes ten steps |
| ↑ ↓ | Add to or take from a load. Below zero it pushes up |
| `[` `]` | Narrow or widen a spread load |
| Tab, Shift-Tab | Select another support or load |
| `p` `w` `s` | Add a point load, a spread load or a support at the cursor |
| `f` | Switch a support between pinned and fixed |
| `x` | Remove the selection |
| `,` `.` | Move the cursor |
| `<` `>` | Jump the cursor to a peak, a support or a load |
| Enter, `b`, `@` | Type exact numbers for the selection, the beam (length and EI) or the cursor |
| `g` | Change the step: 0.1, 0.01, 0.001 or 1 m, with 1, 0.1, 0.01 or 10 kN |
| `c` | Keep this arrangement as a faint comparison, or drop it |
| `t` | List every reaction, load and peak, including the comparison's |
| `u` `r` | Undo and redo |
| `e` | Go to the next of eight examples |
| `S` | Save the setup, as JSON |
| `?` `q` | Help, and quit |

## Units and signs
Positions are in m from the left end, forces in kN, moments in kN·m and deflections in mm. Arrows show which way loads and reactions act on the beam. Shear is positive when the forces left of a cut add up to an upward one, moment is positive when the beam sags, and deflection is positive upward. Positive values are plotted above the axis.

The beam is an elastic (Euler-Bernoulli) one with one EI, no weight of its own and no axial force. It's solved by the slope-deflection method in exact fractions, which are rounded only to be shown. The place of a deflection's peak is usually irrational, so it's found numerically, far more finely than it's shown.

## How sure is it?
**Proved**
- Every support and load is on the beam, and no two supports share a place.
- Adding or replacing a part is refused only if it would break that, and a refusal leaves the beam as it was. Adding, replacing or removing a part leaves the other parts alone.
- The analysis calls a beam unstable exactly when its supports would let it drop or tip as a rigid bar.
- A beam that's encoded as JSON decodes to the same beam. The file's layout, and writing and reading it, are only tested.

**Checked on every solve:** the reactions, carried along the whole beam, leave it exactly in equilibrium, with no deflection at any support and no slope at a fixed one.

**Only tested**
- The reactions, values and peaks, against textbook formulas, and against Macaulay's method on random beams.
- The rounding, the keys, the plots, the explanations and the comparison.
- That units and signs stay in view, and that the peaks are the same at any terminal size.
- That a crash during a save leaves the old setup or the new one.
