import ./part { Point, chain, fitting, tube }
import ./sketch { diamond, fittings, point, sketch }

const add_chain = Step.add(chain(point('R'), point('B')))

fn unchained() -> Workpiece {
  Workpiece.of(sketch("{diamond} saddle:S pedals:B handlebars:H"))
}

test "a needless step goes, wherever it is" {
  spare = Step.add(tube(point('R'), point('H')))
  expect trimmed(unchained(), each([spare, add_chain].list(), [add_chain, spare].list()))
    == [add_chain]
}

test "two steps go if each is only needed because of the other" {
  expect trimmed(unchained(), [:erase(4), :add(tube(point('B'), point('H'))), add_chain])
    == [add_chain]
}

test "a gap goes though a later step is to the joint that it moved" {
  var drawing = sketch("RB RS BS SH HF {fittings}")
  drawing.add(tube(point('K'), Point(550, 100)))
  steps: List<Step> = [:close(point('H'), Point(541, 163)), :add(tube(point('B'), Point(541, 163)))]
  expect trimmed(Workpiece.of(drawing), steps) == [:add(tube(point('B'), point('H')))]
}

test "steps that are all needed stay as they are" {
  steps: List<Step> = [add_chain, :add(fitting(:saddle, point('S')))]
  expect trimmed(Workpiece.of(sketch("{diamond} pedals:B handlebars:H")), steps) == steps
}
