# Continuous Beam Explorer

Slide supports and loads along a beam, and watch the reactions, shear, bending moment and deflection change with every keypress.
