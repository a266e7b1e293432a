# Notes

## Open questions
SPEC.md leaves these open. Each has the answer that the program gives today.
- **Can a spread load vary along its length?** No, each one is uniform. They may overlap, and then add up.
- **Does a single pin hold a beam whose loads balance on it exactly?** No. The slightest nudge would tip it, and its deflection has no single answer.
- **Can two supports stand in one place?** No, since nothing would say how they share the reaction.

## Rules that must always hold
1. Every reaction, shear, moment and deflection is the one that a careful hand calculation gives, however many supports there are.
2. A beam that its supports can't hold gets an explanation and no numbers. Every other beam gets its diagrams.
3. A reported peak is the true one, and the size of the terminal never changes it.
4. Whenever results are on the screen, so are their units and sign conventions.
5. Every support and load stays on the beam, and a change that's refused changes nothing.
6. The faint comparison stays as it was when I kept it, and is drawn to the same scale.
7. A saved setup opens exactly as I saved it, and a file that can't be opened is left alone.
