// The shapes of a spaniel, sitting and facing right, on a canvas of 240 by 300. A shape has the
// same commands whatever the dog's looks, so that the browser can glide from one dog to another.
import ../rules/looks { Looks, level_jaw }

type Point = (Int, Int)

// Joins the points with bulging curves, like locks of fur. It goes on from the first point.
fn tufts(points: [Point]) -> Text {
  var path = ""
  for i in 1..points.size {
    ((x0, y0), (x1, y1)) = (points[i - 1], points[i])
    path += " Q {(x0 + x1) / 2 + (y1 - y0) / 3} {(y0 + y1) / 2 - (x1 - x0) / 3} {x1} {y1}"
  }

  path
}

pub fn nose_x(looks: Looks) -> Int { 164 + looks.muzzle * 11 / 4 }

pub fn chin_x(looks: Looks) -> Int { nose_x(looks) - 13 + 2 * looks.jaw }

pub fn eye_radius(looks: Looks) -> F64 { 4.5 + F64(looks.eyes) * 0.75 }

fn crown_y(looks: Looks) -> Int { 68 - looks.brow * 5 / 2 }

fn back_of_skull(looks: Looks) -> Text {
  crown = crown_y(looks)
  "M 76 142 C 62 128 58 108 60 94 C 62 {crown + 14} 82 {crown} 108 {crown}"
}

// Goes on from the crown, over the brow and the muzzle, to the upper lip.
fn face(looks: Looks) -> Text {
  (crown, nose) = (crown_y(looks), nose_x(looks))
  " C {128 + looks.brow / 2} {crown} {146 + looks.brow * 3 / 4} {crown + 10} 153 92"
    + " C 154 101 {nose - 14} 101 {nose - 5} 102"
    + " C {nose + 4} 104 {nose + 5} 122 {nose - 3} 131"
}

pub fn head(looks: Looks) -> Text {
  back_of_skull(looks)
    + face(looks)
    + " C {nose_x(looks) - 11} 140 150 140 136 133 C 128 150 98 156 76 142 Z"
}

// The color over the skull and the eye, which leaves a blaze and the muzzle.
pub fn mask(looks: Looks) -> Text {
  crown = crown_y(looks)
  back_of_skull(looks)
    + " C {122 + looks.brow / 2} {crown} {141 + looks.brow / 2} {crown + 16} 148 92"
    + " C 149 108 134 112 129 124 C 122 146 98 156 76 142 Z"
}

pub fn lip(looks: Looks) -> Text {
  nose = nose_x(looks)
  "M {nose - 3} 131 C {nose - 11} 140 150 140 136 133 q -4 -2 -5 -6"
}

fn gum_y(looks: Looks) -> Int { 135 - looks.jaw / 2 }

// Goes on from the tip of the lower jaw, round the chin.
fn chin(looks: Looks) -> Text {
  tip = chin_x(looks)
  " C {tip + 4} {gum_y(looks) + 8} {tip - 4} 149 {tip - 18} 149"
}

pub fn jaw(looks: Looks) -> Text {
  (tip, gum) = (chin_x(looks), gum_y(looks))
  "M 124 128 L {tip - 16} 132 Q {tip - 8} {gum + 1} {tip} {gum - 2}"
    + chin(looks)
    + " C 146 151 132 {150 + looks.figure / 2} 116 142 Z"
}

// The lower teeth, which have no height at all in a level jaw.
pub fn teeth(looks: Looks) -> Text {
  excess = max(0, looks.jaw - level_jaw)
  (tip, gum) = (chin_x(looks), gum_y(looks))
  (height, half) = (min(excess * 4, 8 + excess * 3 / 4), min(excess * 2, 4))
  tooth(tip - 17, gum + 1, half, height) + tooth(tip - 8, gum, half, height * 2 / 3)
}

fn tooth(x: Int, y: Int, half_width: Int, height: Int) -> Text {
  "M {x} {y} q 0 {-height} {half_width} {-height} q {half_width} 0 {half_width} {height} Z "
}

fn ear_top(looks: Looks) -> Int { 76 - looks.brow }

fn ear_tip(looks: Looks) -> Int { 118 + 7 * looks.ears }

pub fn ear(looks: Looks) -> Text {
  (top, tip) = (ear_top(looks), ear_tip(looks))
  fall = tip - 92
  locks: List<Point> = [
    (105, 92),
    (107, 92 + fall * 3 / 10),
    (109, 92 + fall * 6 / 10),
    (104, 92 + fall * 17 / 20),
    (90, tip - 2),
    (74, tip),
    (58, 92 + fall * 9 / 10),
    (50, 92 + fall * 13 / 20),
    (52, 92 + fall / 3),
    (58, 92),
  ]

  "M 58 92 C 60 {top - 6} 100 {top - 14} 105 92" + tufts(locks) + " Z"
}

pub fn ear_waves(looks: Looks) -> Text {
  (top, wave) = (ear_top(looks) + 14, (ear_tip(looks) - ear_top(looks) - 26) / 4)
  strands = [(70, 6, -2), (82, 0, -1), (93, 8, 1)].map(((x, drop, lean)) => {
    "M {x} {top + drop} q -5 {wave / 2} {lean} {wave}" + " t {lean} {wave}".repeat(3)
  })

  strands.join(" ")
}

fn rump_x(looks: Looks) -> Int { 58 - 7 * looks.figure / 4 }

fn bib(looks: Looks) -> Text {
  chest = 130 + 3 * looks.figure
  locks: List<Point> = [
    (124 + looks.figure, 140),
    (throat_x(looks), 166),
    (chest + 2, 190),
    (chest, 214),
    (chest - 10, 236),
    (chest - 24 - looks.figure / 2, 254 + looks.figure / 2),
  ]

  "M {locks[0].0} 140" + tufts(locks)
}

pub fn body(looks: Looks) -> Text {
  rump = rump_x(looks)
  bib(looks)
    + " L 100 274 L {rump + 14} 274 C {rump - 8} 262 {rump - 4} 226 {rump + 10} 200"
    + " C {rump + 20} 180 72 166 76 136 Z"
}

// The edges that show the features, for a tracing. Whole outlines would cross in a tangle.
pub fn telling_edges(looks: Looks) -> List<Text> {
  [
    "M 108 {crown_y(looks)}" + face(looks),
    "M {chin_x(looks)} {gum_y(looks) - 2}" + chin(looks),
    ear(looks),
    bib(looks),
  ]
}

// The color over the back.
pub fn saddle(looks: Looks) -> Text {
  rump = rump_x(looks)
  "M {rump + 10} 200 C {rump + 20} 180 72 166 76 136 L 100 150 C 108 190 100 216 {rump + 40} 226"
    + " Q {rump + 20} 224 {rump + 10} 200 Z"
}

pub fn haunch(looks: Looks) -> Text {
  (rump, knee, top) = (rump_x(looks), 100 + looks.figure / 2, 224 - looks.figure / 2)
  "M {rump + 14} 275 C {rump - 8} 262 {rump - 2} {top + 2} {rump + 26} {top}"
    + " C {knee - 8} {top - 2} {knee + 4} 246 {knee - 6} 275 Z"
}

pub fn hind_paw(looks: Looks) -> Text {
  "M {72 + looks.figure / 2} 277 q -2 -13 16 -13 q 22 -1 22 13 Z"
}

// `step` moves the leg forward, for the one on the far side.
pub fn foreleg(looks: Looks, step: Int) -> Text {
  (x, width) = (103 + looks.figure * 5 / 4 + step, 15 + looks.figure / 2)
  "M {x - 3} 216 q -5 14 1 20 q -6 10 1 16 q -3 12 1 25 h {width + 12}"
    + " q 2 -13 -12 -14 q 0 -24 -1 -47"
}

pub fn tail(looks: Looks) -> Text {
  x = rump_x(looks) + 8
  plume: List<Point> = [(x, 266), (x - 20, 256), (x - 29, 237), (x - 29, 216), (x - 18, 196)]
  "M {x} 266" + tufts(plume) + " C {x - 16} 216 {x - 10} 238 {x + 4} 246 Z"
}

// The line round the throat that a collar follows.
pub fn neckline(looks: Looks) -> Text {
  "M 74 155 Q {106 + looks.figure / 2} 178 {throat_x(looks)} 160"
}

pub fn throat_x(looks: Looks) -> Int { 127 + looks.figure * 9 / 4 }
