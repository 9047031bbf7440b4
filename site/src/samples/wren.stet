// The picture in every sample session, which is a wren on a branch.

// The points that one line passes through, in pixels.
pub type Curve = List<(F64, F64)>

const bird: List<Curve> = [
  // The back, the breast and the beak.
  [(352, 167), (372, 140), (408, 128), (445, 143), (482, 177), (535, 195), (586, 195)],
  [(350, 188), (361, 236), (392, 290), (450, 325), (525, 322), (595, 285), (640, 232)],
  [(354, 167), (325, 171), (294, 181)],
  [(351, 188), (324, 185), (294, 181)],
  // The eye and its brow.
  [(391, 168), (386, 172), (388, 177), (393, 176), (394, 171), (389, 170)],
  [(370, 160), (398, 154), (432, 168)],
  // The tail.
  [(584, 196), (622, 140), (654, 68)],
  [(640, 232), (674, 166), (704, 88)],
  [(654, 68), (681, 72), (704, 88)],
  [(610, 212), (645, 156), (672, 98)],
  // The wing and its bars.
  [(438, 212), (452, 254), (500, 280), (560, 272), (616, 240)],
  [(464, 202), (520, 212), (570, 226), (616, 240)],
  [(496, 220), (491, 241), (481, 258)],
  [(522, 225), (517, 246), (507, 266)],
  [(548, 231), (544, 249), (535, 266)],
  // The legs.
  [(470, 329), (464, 360), (450, 395)],
  [(522, 323), (521, 356), (508, 391)],
]

const branch: List<Curve> = [
  [(60, 442), (250, 409), (450, 397), (650, 378), (790, 342), (880, 296)],
  [(66, 460), (255, 426), (452, 412), (655, 392), (796, 352), (880, 298)],
  [(240, 409), (205, 355), (182, 290)],
]

// Two edges and a vein.
fn leaf(stem: (F64, F64), tip: (F64, F64)) -> List<Curve> {
  [
    [stem, beside(stem, tip, 0.3, 0.19), beside(stem, tip, 0.66, 0.16), tip],
    [stem, beside(stem, tip, 0.3, -0.19), beside(stem, tip, 0.66, -0.16), tip],
    [stem, beside(stem, tip, 0.35, 0.02), beside(stem, tip, 0.72, 0.01)],
  ]
}

// A point that's some way along a leaf and some way across it, both as shares of its length.
fn beside(stem: (F64, F64), tip: (F64, F64), along: F64, across: F64) -> (F64, F64) {
  (x, y) = (tip.0 - stem.0, tip.1 - stem.1)
  (stem.0 + x * along - y * across, stem.1 + y * along + x * across)
}

pub fn lines() -> List<Curve> {
  bird
    + branch
    + leaf((182, 290), (140, 135))
    + leaf((208, 360), (62, 305))
    + leaf((790, 341), (792, 190))
    + leaf((880, 296), (950, 160))
}
