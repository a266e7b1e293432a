# Notes

## Open questions
None.

## Rules that must always hold
1. Every reaction, shear, moment and deflection is the one that a careful hand calculation gives, however many supports there are and with any mix of parts. The moment at a hinge is exactly zero.
2. A beam gets numbers exactly when no piece of it can move without bending. Any other gets an explanation.
3. A reported peak is the true one: zero reads 0, and a small value that's real doesn't. The size of the terminal never changes it.
4. Whenever results are on the screen, so are their units and sign conventions.
5. Every part stays on the beam, and a change that's refused changes nothing.
6. The faint comparison stays as it was when I kept it, and is drawn to the same scale.
7. A saved setup opens exactly as I saved it, and a file that can't be opened is left alone.
8. One press of `S` never replaces a setup that something else wrote, and no number of presses replaces a file that can't be opened.
9. Every reaction on the screen is right, and can't be taken for another support's.
10. No key or file ever gives a beam with a hinge at an end, or in one place with another hinge, a fixed support or a couple.
11. Whenever `=` changes the beam, no two spans then differ by more than a millimeter, and nothing but the inner supports has moved. One `u` takes all of it back. If it would put a fixed support on a hinge, the whole change is refused.
12. One `q` never quits unless my latest beam that isn't an example, if there is one, is in the file when it looks.
13. `t` lists every part of the beam, whether or not it's held.

## Other rules
- A spread load varies linearly between its ends, which may be zero or differ in sign. Loads that overlap add up. ↑ and ↓ change both ends equally, or neither if one would pass the limit, and sliding or widening keeps both values.
- In a spread load's form, a blank for the right end keeps a uniform load uniform, and keeps a sloping load's value there.
- A couple on a fixed support goes straight into the reaction. Elsewhere the moment jumps at it, and both sides count as peaks.
- A sliding part stops at the end of the beam, and hops over a place that it can't share. A slide that would leave a hinge at an end is refused.
- `=` calls supports evenly spaced only if it would move none, so spans of 3.333, 3.333 and 3.334 m aren't. A span that it reports as "about" keeps all three decimals, as in "3 spans of about 4.000 m."
- A lone pin never holds a beam, even if the loads balance on it exactly, and its explanation counts couples as loads. With hinges, the explanation names the leftmost stretch of neighboring loose pieces, even if a pin under a hinge stays still between two of them.
- The count of redundant reactions leaves out horizontal ones, so fixed ends have two. Each hinge takes one from it. A beam with a loose piece is unstable whatever the count.
- A result is shown to three decimals or four significant digits, whichever says more, and a half rounds away from zero. Below 0.001 and from 1,000,000 it has four digits and an exponent. Zeros at the end mean that it was rounded: 30 is exact, and 30.000 isn't. At a deflection's peak, or a moment's under a sloping load, they can be wrong about that.
- Each plot is scaled to fill its rows, and reports its highest and its lowest value. If one is reached in several places, the leftmost is named.
- The cursor reads both sides of a jump, and the value just inside at an end of the beam. It rests between millimeters only at a peak, where it reads both beams at the true place. A change to the beam puts it on the nearest millimeter.
- `<` and `>` stop once at each end of the beam and of its parts, and wherever a diagram turns from falling to rising or back, however slightly. A level stretch adds no stop.
- Only a beam that's held can be kept for comparison. Its peaks are beside the current ones if there's room. Its hinges and couples are drawn as ◌, ↷ and ↶.
- A sloping load's marks point the way that it pushes at each column. They're doubled where it's heavier than the mean of its ends' sizes, and dashed (⇣) under a quarter of its heavier end.
- Where marks meet, the selected or else the latest is shown, but a point load covers a spread load, and of point loads, the one whose label is nearest is shown. Hinges and couples are drawn on the beam itself, and one that's covered gets no label.
- Once any load pushes up, every load's label has an arrow. A sloping load's always has its arrows, and gives the left end first. A label gives its part's place, as in `↑20 kN @4.8 m`, if it reaches another part of its kind, or no longer stands under its support.
- A label with no room is left out, and the row of keys says how many parts are unlabeled, except while a form takes its place. Reactions use a taller terminal's extra rows, and then move sideways in their order, so none is left out of a row that has room for them all with their places. A hinge's label is among them, but unless it's selected, it gets only the room that they leave.
- No number is cut short. The status line wraps, a form that's too wide for one row has two fields to a row or else one, and a terminal that's too small gets a request to enlarge it in place of results.
- With no name given, a missing beam.json isn't said to be new.
- To tell whether a link leads into a missing folder, the program begins a save and abandons it, which leaves nothing behind.
- When a file isn't a sound setup, the message names the first part that's off the beam, is a hinge at an end, is in a place that it can't share with an earlier part, or doesn't end after it starts.
