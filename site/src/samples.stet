// Drawings to start from. They're made of the same marks as a doodler's own.
import math { pi, tau }
import ./shapes { around, at, corners, crackers, curve, pinches, ring_fence, spiral, through }
import ./sketch { Mark, Sketch }

pub table Sample | label: Str {
  cat            | "Cat"
  flower         | "Flower"
  snail          | "Snail"
  castle         | "Castle"
}

pub fn Sample.sketch(self) -> Sketch {
  match self {
    :cat => cat()
    :flower => flower()
    :snail => snail()
    :castle => castle(crackers(battlements))
  }
}

// How many of the drawing's first marks came with a sample. It's 0 if it began on a blank sheet.
pub fn marks_from_sample(sketch: Sketch) -> Int {
  claim 0 <= result <= sketch.marks.size

  // Drawings are still saved from when the Castle had pinches.
  for sample in Sample.all.map(it => it.sketch()) + [castle(pinches(battlements))] {
    count = sample.marks.size
    if count > sketch.marks.size { continue }
    if sketch.nest == sample.nest and sketch.marks[..count] == sample.marks { return count }
  }

  0
}

fn cat() -> Sketch {
  lines: List<Mark> = [
    curve([(330, 650), (230, 640), (180, 560), (200, 450), (262, 365), (215, 335)]),
    curve([(330, 650), (430, 640), (480, 560), (460, 450), (398, 365), (445, 335)]),
    curve([(200, 70), (182, 160), (170, 255), (215, 335), (262, 365), (330, 378)]),
    curve([(460, 70), (478, 160), (490, 255), (445, 335), (398, 365), (330, 378)]),
    curve([(200, 70), (250, 98), (288, 135), (330, 132), (372, 135), (410, 98), (460, 70)]),
    curve([(430, 640), (530, 635), (615, 570), (650, 470), (630, 395), (575, 378)]),
    curve([(575, 378), (543, 415), (560, 458), (598, 445)]),
    curve([(175, 275), (125, 262), (70, 268)]),
    curve([(192, 310), (140, 318), (90, 348)]),
    curve([(485, 275), (535, 262), (590, 268)]),
    curve([(468, 310), (520, 312), (570, 330)]),
    curve([(240, 228), (268, 248), (296, 228)]),
    curve([(364, 228), (392, 248), (420, 228)]),
    curve([(288, 292), (309, 305), (330, 280)]),
    curve([(330, 280), (351, 305), (372, 292)]),
    ring_fence(330.0, 256.0, 120.0, 76.0),
  ]
  crumbs = pinches([(200, 70), (460, 70), (330, 132), (630, 395), (170, 235), (490, 235)])
  Sketch { nest: at(330, 650), marks: lines + crumbs }
}

fn flower() -> Sketch {
  petals = List.filled_by(121, step => {
    angle = tau * F64(step) / 120.0
    around(360.0, 270.0, angle + pi / 2.0, 85.0 + 125.0 * (2.5 * angle).sin().abs())
  })

  lines: List<Mark> = [
    through(:scent, petals),
    curve([(360, 665), (345, 560), (372, 450), (360, 355)]),
    curve([(350, 610), (440, 535), (570, 515)]),
    curve([(570, 515), (490, 605), (350, 610)]),
    curve([(346, 580), (270, 560), (180, 610), (125, 560), (165, 515), (195, 550)]),
    spiral(360.0, 270.0, 42.0, 2.0),
    ring_fence(360.0, 272.0, 58.0, 58.0),
  ]
  tips = [12, 36, 60, 84, 108].map(step => Mark { tool: :crumbs, start: petals[step] })
  Sketch { nest: at(360, 665), marks: lines + tips + pinches([(570, 515)]) }
}

fn snail() -> Sketch {
  lines: List<Mark> = [
    curve([(60, 600), (250, 612), (450, 608), (570, 560), (630, 440), (625, 345), (575, 315)]),
    curve([(575, 315), (530, 360), (510, 460), (430, 535), (300, 550), (170, 565), (60, 600)]),
    spiral(300.0, 330.0, 220.0, 3.0),
    curve([(555, 325), (545, 250), (515, 180)]),
    curve([(605, 325), (625, 250), (660, 190)]),
  ]
  crumbs = pinches([(515, 180), (660, 190), (300, 147), (300, 477), (630, 440), (300, 220)])
  Sketch { nest: at(60, 600), marks: lines + crumbs }
}

const battlements = [(175, 110), (545, 110), (360, 310), (110, 260), (610, 260)]

fn castle(food: [Mark]) -> Sketch {
  lines: List<Mark> = [
    corners([(360, 640), (110, 640), (110, 260), (175, 110), (240, 260), (240, 380), (310, 380)]),
    corners([(360, 640), (610, 640), (610, 260), (545, 110), (480, 260), (480, 380), (410, 380)]),
    corners([(310, 380), (310, 310), (410, 310), (410, 380)]),
    curve([(295, 640), (298, 540), (360, 480), (422, 540), (425, 640)]),
  ]
  Sketch { nest: at(360, 640), marks: lines + food }
}
