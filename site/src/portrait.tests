import ./helpers { line }
import ./inking { ink, portrait_size }
import ./shapes { at }

fn lines_at(heights: [Int]) -> Layer {
  var layer = Layer()
  for y in heights { layer.paint(line(102, y, 602, y), 0.5) }

  layer
}

// Of four equal lines the ants have kept three, and they've added two of their own.
fn revised() -> Portrait {
  var scent = lines_at([102, 202, 302, 502, 602])
  scent.paint(line(102, 402, 602, 402), 0.03)
  Portrait {
    seconds: 90,
    nest: at(0, 0),
    drawn: lines_at([102, 202, 302, 402]),
    scent,
    stakes: [],
    crackers: [],
  }
}

expect revised().revision() == Revision { kept: 75, added: 40 }
expect Portrait { ..revised(), scent: Layer() }.revision() == Revision { kept: 0, added: 0 }
expect Portrait { ..revised(), drawn: Layer() }.revision() == Revision { kept: 100, added: 100 }

test "crackers don't change a portrait's percentages" {
  crackers = [at(302, 102), at(302, 402), at(302, 502), at(50, 650)]
  expect Portrait { ..revised(), crackers }.revision() == Revision { kept: 75, added: 40 }
}

fn pixel_at(pixels: [u8], x: Int, y: Int) -> List<u8> {
  start = 4 * (y * portrait_size / 720 * portrait_size + x * portrait_size / 720)
  pixels[start..start + 3]
}

test "kept lines are black, cut ones are blue and added ones are red" {
  pixels = ink(revised())
  expect pixel_at(pixels, 360, 102) == [42, 23, 14]
  expect pixel_at(pixels, 360, 402) == [184, 211, 232]
  expect pixel_at(pixels, 360, 502) == [214, 58, 32]
  expect pixel_at(pixels, 360, 152) == [255, 251, 242]
}
