import ./beam { Beam, Part, pin, point, spread }

fn plotted(quantity: Quantity, parts: [Part]) -> List<Text> {
  var frame = Frame.new((22, 3))
  draw(edit frame, App(Beam.of(10, 1000, parts)), quantity, Scale { length: 10, columns: 22 }, 0, 3)
  frame.text().lines().map(line => "{line}")
}

fn has_dots(line: Str) -> Bool { line.char_list().any(char => char is '⠁'..='⣿') }

test "sagging is drawn above the axis, and sinking below it" {
  simple_span = [pin(0), pin(10), spread(0, 10, 1)]
  expect plotted(:moment, simple_span)[2].contains("─")
    and plotted(:deflection, simple_span)[0].contains("─")
}

test "a spike that's far narrower than a dot is drawn at full height" {
  lines = plotted(:shear, [pin(0), pin(10), point(3.001, -50), point(3.002, 50)])
  expect lines.all(line => has_dots(line))
}

test "a beam with no loads is a flat line" {
  expect plotted(each(Quantity.all), [pin(0), pin(10)]).count(line => has_dots(line)) == 1
}

test "the comparison is faint, and to the same scale" {
  var app = App(Beam.of(10, 1000, [point(5, 20), pin(0), pin(10)])), frame = Frame.new((22, 8))
  app.toggle_comparison()
  app.resize(-10)
  draw(edit frame, app, :moment, Scale { length: 10, columns: 22 }, 0, 8)

  // Half the load reaches half as far from the axis, which is on the last row.
  rows = frame.runs()
  expect rows.find_where(runs => runs.any(run => has_dots(run.text) and run.style == faint)) == 0
  expect rows.find_where(runs => runs.any(run => has_dots(run.text) and run.style != faint)) == 3
}
