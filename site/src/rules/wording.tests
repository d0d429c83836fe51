import ./assembly { assemble }
import ./sketch { diamond, fittings, sketch }
import ./verdict { inspect }

fn names_for(words: Str) -> List<Text> {
  bike = assemble(sketch(words)).bike
  inspect(bike).faults.map(fault => names_in(bike, fault).join(", "))
}

test "parts are numbered among their own kind" {
  expect names_for("{fittings} {diamond} BF") == ["tube 6, tube 7, front wheel"]
  expect names_for("{diamond} {fittings} chain:BF") == ["chain 2"]
  expect names_for("{diamond} saddle:S pedals:B") == ["pedals, missing chain", "missing handlebars"]
}
