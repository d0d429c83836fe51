import ../rules/assembly { assemble }
import ../rules/sketch { sketch }

fn half_morphed(from: Str, to: Str) -> List<Text> {
  morph = Morph(Figure.of(assemble(sketch(from))), Figure.of(assemble(sketch(to))))
  morph.figure(1.9).shapes.map(
    shape => "{shape.kind.name} {shape.start().svg()}, {shape.end().svg()}, {shape.opacity.to_fixed(1)}"
  )
}

test "a tube slides to the nearest tube without flipping, and the rest come and go" {
  expect half_morphed("SH saddle:S", "RB GP")
    == ["tube 305 150, 530 130, 1.0", "saddle 320 180, 320 180, 0.5", "tube 260 355, 340 365, 0.5"]
}
