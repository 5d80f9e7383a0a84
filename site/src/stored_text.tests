// Drawings as they're stored, written out by hand so that they don't follow a change in the code.
// Positions are in grains, of which a pixel has 16.
pub fn shelf_text(drawings: [Text]) -> Text {
  `{"stet_version":2,"sketches":[` + drawings.join(",") + "]}"
}

// The page's first version stored one of these alone, with no shelf.
pub fn drawing_text(marks: [Text], nest: (Int, Int) = (5760, 10240)) -> Text {
  `{"nest":` + spot_text(nest) + `,"marks":[` + marks.join(",") + "]}"
}

pub fn mark_text(tool: Str, start: (Int, Int), points: [(Int, Int)] = []) -> Text {
  rest = points.map(point => spot_text(point)).join(",")
  `{"tool":"` + tool + `","start":` + spot_text(start) + `,"points":[` + rest + "]}"
}

// These corners are in pixels.
pub fn fence_text(corners: [(Int, Int)]) -> Text {
  grains = corners.map(((x, y)) => (16 * x, 16 * y))
  mark_text("fence", grains[0], grains[1..])
}

fn spot_text(spot: (Int, Int)) -> Text { "\{\"x\":{spot.0},\"y\":{spot.1}}" }

// A pinch of crumbs that no test drops, in a drawing whose nest no sample has.
pub const other_drawing = drawing_text([mark_text("crumbs", (4321, 9))], nest: (9, 9))
