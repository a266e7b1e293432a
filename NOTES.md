# Notes

## Open questions
None.

## Rules that must always hold
1. Every reaction, shear, moment and deflection is the one that a careful hand calculation gives, however many supports there are and with any mix of parts. The moment at a hinge is exactly zero.
2. A beam gets numbers exactly when no piece of it can move without bending. Any other gets an explanation.
3. A reported peak is the true one: zero reads 0, and a small value that's real doesn't. The size of the terminal never changes it.
4. Whenever results are on the screen, so are their units and sign conventions.
5. Every part stays on the beam, and a change that's refused changes nothing.
6. The faint comparison stays as it was when I kept it, and is drawn to the same scale.
7. A saved setup opens exactly as I saved it, and a file that can't be opened is left alone.
8. One press of `S` never replaces a setup that something else wrote, and no number of presses replaces a file that can't be opened.
9. Every reaction on the screen is right, and can't be taken for another support's.
10. No key or file ever gives a beam with a hinge at an end, or in one place with another hinge, a fixed support or a couple.
11. Whenever `=` changes the beam, no two spans then differ by more than a millimeter, and nothing but the inner supports has moved. One `u` takes all of it back. If it would put a fixed support on a hinge, the whole change is refused.
12. One `q` never quits unless my latest beam that isn't an example, if there is one, is in the file when it looks.
13. `t` lists every part of the beam, whether or not it's held.

## Other rules
- A spread load varies linearly between its ends, which may be zero or differ in sign. Spread loads may overlap, and then add up.
- ↑ and ↓ change both ends of a spread load equally, or neither if one would pass the limit. Sliding, widening and a new length keep both values.
- In a spread load's form, a blank for the right end keeps a uniform load uniform, and keeps a sloping load's value there.
- A couple on a fixed support goes straight into the reaction. Elsewhere the moment jumps at it, and both sides count as peaks.
- A hinge may stand over a pin or under a load.
- Hinges divide a beam into pieces. If one can move, the explanation names the leftmost stretch of neighboring loose pieces, even if a pin under a hinge stays still between two of them.
- A lone pin never holds a beam, even if the loads balance on it exactly. Its explanation counts couples as loads.
- Two supports never share a place.
- Every number in a setup has at most three decimals, and is at most 1,000,000,000 in size.
- A result is shown to three decimals or four significant digits, whichever says more, and a half rounds away from zero. Below 0.001 and from 1,000,000 it has four digits and an exponent. Zeros at the end mean that it was rounded: 30 is exact, and 30.000 isn't. For a deflection's peak, or a moment's under a sloping load, which are found numerically, and for the cursor's values there, they can be wrong about that.
- Each diagram reports its highest and its lowest value. If one is reached in several places, the leftmost is named.
- Where a value jumps, the cursor reads both sides. At an end of the beam it reads the value just inside.
- `<` and `>` stop once at each end of the beam and of its parts, and wherever the shear, the moment or the deflection turns from falling to rising or back, however slightly. A level stretch adds no stop.
- The cursor rests between millimeters only to read a peak. A change to the beam puts it on the nearest one. At a peak it reads both beams at the true place, and not at a rounded one.
- The count of redundant reactions leaves out horizontal ones, so fixed ends have two. Each hinge takes one from it. A beam with a loose piece is unstable whatever the count.
- Each plot is scaled to fill its rows. A comparison shares that scale.
- A sliding part stops at the end of the beam. It hops over a place that it can't share. A slide that would leave a hinge at an end is refused.
- When the length changes, whatever reaches the right end follows it. If anything else would be left off the beam, or a hinge at its end, the change is refused.
- `=` calls supports evenly spaced only if each is on the millimeter that it would give them. Spans of 3.333, 3.333 and 3.334 m become 3.333, 3.334 and 3.333 m.
- A span that `=` reports as "about" keeps all three decimals, as in "3 spans of about 4.000 m."
- Only a beam that's held can be kept for comparison. Its peaks are beside the current ones if there's room, and always under `t`.
- Once any load pushes up, every load's label has an arrow, since one load's mark can hide another's. A sloping load's label always has its arrows, and gives the left end first.
- A sloping load's marks point the way that it pushes at each column. They're doubled (⇓) where it's heavier than the mean of its ends' sizes, and dashed (⇣) under a quarter of its heavier end.
- Where spread loads overlap, the marks are the selected or the latest one's, which needn't be the labeled one.
- A hinge (○) and a couple (↻ ↺) are drawn on the beam itself, and in a comparison as ◌, ↷ and ↶. Of several in one column, the selected or the latest is shown. The others get no label, and are counted as unlabeled.
- A hinge's label is among the reactions. Unless it's selected, it gets only the room that they leave.
- Where point loads share a column, the mark is the labeled one's. If several have labels, it's the one whose label is nearest.
- A label gives its own part's place, as in `↑20 kN @4.8 m`, if it reaches another part of its kind, or no longer stands under its support.
- Reactions move sideways to make room for another, and keep their order within a row. A taller terminal's extra rows are used first. If a row has room for them all with their places, none is left out.
- A label with no room beside the beam is left out, and is still listed under `t`. The row of keys says how many were, except while a form takes its place.
- A terminal that's too small for whole numbers and their signs gets a request to enlarge it, and no results.
- The status line wraps, and a form that's too wide for one row has two fields to a row, or else one, so that no number is cut short.
- Only `S` saves, and it saves the beam alone.
- If a file has changed and `e` has been pressed too, `S` gives the change as its reason to ask.
- A beam that `S` didn't save counts as unsaved until it's saved, even if it's the one that was opened.
- `q` asks again if the latest beam that isn't an example, on the screen or back in the undo history, isn't saved. It doesn't ask about older or undone ones, and Ctrl-C never asks.
- With no name given, a missing beam.json isn't said to be new.
- A file that exists but isn't a sound setup stops the program with exit code 1. The message names the first part that's off the beam, is a hinge at an end, is in a place that it can't share with an earlier part, or doesn't end after it starts.
- A file's `end_intensity` may equal its `intensity`. The load is then uniform, and is saved without it.
