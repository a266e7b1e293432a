// The pages of text that replace the diagrams for a moment: the keys, and the results in full.
import extra/term_ui as ui
import extra/tui { Run }
import ./app { App }
import ./diagram { Quantity }
import ./drawing { faint, strong }
import ./figures { given }
import ./study { Study }
import ./wording

const keys: List<(Text, Text)> = [
  ("← →", "slide the selection (with Shift, ten steps)"),
  ("↑ ↓", "add to or take from a load (with Shift, ten steps)"),
  ("[ ]", "narrow or widen a spread load"),
  ("Tab", "select the next part (with Shift, the one before)"),
  ("p w s", "add a point load, a spread load or a support at the cursor"),
  ("m h", "add a couple (↻ ↺) or a hinge (○) at the cursor"),
  ("f x", "switch a support between pinned and fixed; remove the selection"),
  ("=", "make the spans equal, by moving the inner supports"),
  (", . < >", "move the cursor a step; jump it to a peak or a part"),
  ("Enter b @", "type exact numbers for the selection, the beam or the cursor"),
  ("g", "change the step: 0.1, 0.01, 0.001 or 1 m"),
  ("c", "keep this arrangement as a faint comparison, or drop it"),
  ("t", "list every reaction, load, hinge and peak"),
  ("u r e S q", "undo; redo; go to the next example; save the setup; quit"),
]

const conventions: List<Text> = [
  "Positions are in m from the left end. Arrows show which way loads and reactions act on the beam. "
    + "Shear is positive when the forces left of a cut add up to an upward one. "
    + "Moment is positive when the beam sags. Deflection is positive upward. "
    + "Where a value jumps, the cursor reads left → right.",
  "A sloping load's arrows are doubled (⇓) toward its heavier end.",
  "The beam is elastic, with one EI and no weight of its own.",
]

pub fn help() {
  page("Keys", () => {
    for (key, meaning) in keys {
      ui.row(() => {
        ui.label(key, style: strong, width: :fixed(11))
        ui.text(meaning, width: :fill)
      })
    }

    ui.label("")
    for paragraph in conventions { ui.text(paragraph) }
  })
}

// Enough for the units and signs, the page's border and a few of its lines.
const min_rows = 8

// A line can wrap and then scroll away from its units and signs, so those also stay above the page.
pub fn results(app: App) {
  ui.with_size((columns, rows) => {
    if columns < drawing.min_columns or rows < min_rows {
      return ui.canvas((edit frame) => drawing.ask_for_room(edit frame))
    }

    signs = Quantity.all.map(quantity => wording.heading(quantity)) + ["Positions in m"]
    lines = drawing.flow(signs.map(text => Run { text, style: faint }), columns)
    ui.canvas(height: :fixed(lines.size), (edit frame) => {
      _ = drawing.put_lines(edit frame, 0, lines)
    })

    page("Results", () => {
      list_study(app.current)
      if app.earlier is some(earlier) {
        ui.label("")
        ui.label("Kept for comparison", style: strong)
        ui.column(style: faint, () => list_study(earlier))
      }
    })
  })
}

fn list_study(study: Study) {
  beam = study.beam
  ui.text(
    "Beam {given(beam.length)} m, EI {given(beam.stiffness)} kN·m², {wording.determinacy(study)}"
  )
  for part in beam.parts.sorted_by(each => each.start()) {
    if part is not :support(_) { ui.text("  {wording.part(part)}") }
  }

  match study.outcome {
    :falls(mechanism) => {
      for support in beam.supports() { ui.text("  {wording.part(:support(support))}") }
      for paragraph in wording.explanation(beam, mechanism) { ui.text(paragraph) }
    }
    :held(found) => for reaction in found.reactions {
      ui.text("  {wording.part(:support(reaction.support))}: {wording.reaction(reaction)}")
    }
  }

  for quantity in Quantity.all {
    diagram = study.diagram(quantity) else return
    ui.text(
      "{wording.heading(quantity)}: max {wording.peak(diagram.highest)}, min {wording.peak(diagram.lowest)}"
    )
  }
}

fn page(title: Str, content: fn()) {
  ui.panel(title, height: :fill, padding: (1, 0), () => ui.scroll("page", content))
  ui.label(" ↑↓ scroll  Esc back", style: faint)
}
