import ./grid { Spot }
import ./helpers { line, mark, run, scent_near }
import ./shapes { at }
import ./sketch { Mark }

// A small colony keeps these tests quick.
fn sheet_with(marks: [Mark], seed: Int = 1) -> Sheet {
  Sheet(Sketch { nest: at(102, 402), marks }, seed, ants: 200)
}

test "the picture appears as traffic" {
  square = mark(:scent, [(102, 402), (102, 102), (402, 102), (402, 402), (102, 402)])
  var sheet = sheet_with([square], seed: each(1, 2, 3))
  run(edit sheet, 20)
  for side in square.segments()[1..] {
    expect sheet.colony.ants.count(ant => side.distance_to(ant.spot) < 9.0) >= 8
  }
}

test "a line that leads to crumbs grows stronger, and one that doesn't fades" {
  var sheet = sheet_with(
    [mark(:scent, [(102, 202), (102, 402), (302, 402)]), mark(:crumbs, [(302, 402)])],
    seed: each(1, 2, 3),
  )
  run(edit sheet, 25)
  expect scent_near(sheet, 202, 402) > 0.5
  expect scent_near(sheet, 102, 232).is_near(0.25, 0.05)
}

// The corner fades on every seed. About seven in ten have a strong shortcut at just that moment.
test "the ants cut the corner of a line that goes the long way round" {
  set_time_limit(15m)
  var shortcuts = 0
  for seed in 1..=40 {
    var sheet = sheet_with(
      [
        mark(:scent, [(102, 402), (102, 202), (302, 202)]),
        mark(:crumbs, [(302, 202), (302, 202), (302, 202)]),
      ],
      seed: seed,
    )
    expect scent_near(sheet, 172, 272, radius: 58.0) == 0.0
    run(edit sheet, 150)
    expect scent_near(sheet, 102, 202, radius: 6.0) < 0.1
    if scent_near(sheet, 172, 272, radius: 58.0) > 0.2 { shortcuts += 1 }
  }

  expect shortcuts > 20
}

test "a detail that's fenced off is kept as it was, until the fence is erased" {
  var sheet = sheet_with([
    mark(:scent, [(102, 402), (402, 402)]),
    mark(:crumbs, [(302, 402)]),
    mark(:fence, [(200, 350), (450, 350), (450, 450), (200, 450), (200, 350)]),
  ])
  run(edit sheet, 15)
  expect scent_near(sheet, 302, 402) == 0.5 and sheet.colony.on_ground() == 250

  sheet.apply(:eraser, line(200, 402, 200, 402))
  expect scent_near(sheet, 200, 402, radius: 10.0) == 0.0
  sheet.find_shelter()
  run(edit sheet, 25)
  expect scent_near(sheet, 302, 402) != 0.5 and sheet.colony.on_ground() < 250
}

test "a slanting fence that's built over the traffic keeps every ant on its own side" {
  var sheet = sheet_with([mark(:scent, [(102, 402), (402, 402)]), mark(:crumbs, [(402, 402)])])
  run(edit sheet, 10)
  sheet.apply(:fence, line(each(0, 240, 500), 0, 200, 720))
  sheet.find_shelter()
  sides = sheet.colony.ants.map(ant => sheet.shelters(ant.spot))
  expect sides.has(true) and sides.has(false)

  for _ in 0..20 {
    run(edit sheet, 1)
    expect sheet.colony.ants.map(ant => sheet.shelters(ant.spot)) == sides
  }
}

fn fenced_square() -> Mark {
  mark(:fence, [(200, 200), (400, 200), (400, 400), (200, 400), (200, 200)])
}

test "no tool but the eraser takes a fence down" (tool: Tool) {
  var sheet = sheet_with([fenced_square()])
  stakes = sheet.fences.stakes()
  sheet.apply(tool, each(line(150, 300, 200, 300), line(200, 300, 250, 300)))

  standing = sheet.fences.stakes()
  lost = stakes.filter(stake => not standing.has(stake))
  expect lost
    == if tool == :eraser { List.filled_by(8, step => at(200, 286 + 4 * step)) } else { [] }
}

test "a ring round the nest shelters all the paper outside it" {
  sheet = sheet_with([mark(:fence, [(80, 380), (120, 380), (120, 420), (80, 420), (80, 380)])])
  expect sheet.is_sheltered.count(it => not it) == 10 * 10
  expect sheet.shelters(at(0, 0)) and not sheet.shelters(at(81, 381))
}

test "a pen loses its shelter as soon as the eraser opens it, and another keeps its own" {
  var sheet = sheet_with([fenced_square(), mark(:fence, [(600, 0), (600, 720)])])
  sheet.apply(:eraser, line(150, 300, 170, 300))
  expect sheet.shelters(at(300, 300))
  sheet.apply(:eraser, line(170, 300, 182, 300))
  expect not sheet.shelters(at(300, 300)) and sheet.shelters(at(700, 300))
}

test "crumbs, crackers, scent and fences that no ant has come near make no difference to any ant" {
  near = [mark(:scent, [(102, 302), (102, 402), (202, 402)]), mark(:crumbs, [(202, 402)])]
  far = mark(each(Tool.crumbs, Tool.cracker, Tool.scent, Tool.fence), [(700, 20), (700, 100)])
  var plain = sheet_with(near), tempted = sheet_with([far, near[0], near[1], far])
  run(edit plain, 6)
  run(edit tempted, 6)
  expect plain.colony.in_jaws() > 0 and plain.colony.in_nest > 0
  expect tempted.colony.ants == plain.colony.ants
}

test "scent dries behind a fence, and doesn't glisten again when that's opened" {
  var sheet = sheet_with([mark(:scent, [(302, 302)]), fenced_square()])
  expect sheet.wetness.at(at(302, 302).cell()) == 1.0
  run(edit sheet, 13)
  sheet.apply(:eraser, line(200, 300, 200, 300))
  expect sheet.wetness.at(at(302, 302).cell()) == 0.0 and scent_near(sheet, 302, 302) == 0.5
}

test "wetness and footprints wear off all over the paper, however it's fenced" (
  stroke: Segment,
  corner: Spot,
) {
  fence = Mark { tool: :fence, start: corner, points: [at(0, 0), at(720, 0), corner] }
  var sheet = Sheet(Sketch { nest: at(102, 402), marks: [fence] }, 1, ants: 0)
  sheet.apply(:scent, stroke)
  sheet.footprints.paint(stroke, 0.01)
  run(edit sheet, 13)
  expect sheet.wetness.levels.max() == 0.0 and sheet.footprints.levels.max() == 0.0
}
