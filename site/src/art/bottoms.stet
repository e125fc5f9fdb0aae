import ./pieces { Piece, buttons, pair, single }

const waistband = pair(:trim, "M 0,15 L 30,13 L 31,23 L 0,25")
const pockets = pair(:seam, "M 19,24 Q 21,42 34,46 M 15,14 V 26")
const fly = single(:seam, "M 0,25 V 72 M 7,25 V 52 Q 7,58 0,60")

pub const pleated_skirt: List<Piece> = [
  pair(:cloth, "M 0,38 L 30,38 L 70,162 Q 36,178 0,178"),
  pair(:seam, "M 3,42 L 7,177 M 9,42 L 21,176 M 15,42 L 35,173 M 20,42 L 48,170 M 25,42 L 60,166"),
  pair(:trim, "M 0,30 L 29,28 L 31,40 L 0,42"),
]

pub const button_skirt: List<Piece> = [
  pair(:cloth, "M 0,50 L 36,50 Q 50,90 61,152 Q 30,162 0,162"),
  pair(:trim, "M 0,43 L 35,40 L 37,52 L 0,55"),
  pair(:seam, "M 6,55 V 162 M 22,54 Q 25,76 44,79"),
  pair(:stitch, "M 6,156 Q 32,155 60,146"),
  buttons(0, [49, 70, 91, 112, 133]),
]

pub const tapered_pants: List<Piece> = [
  pair(:cloth, "M 0,22 L 31,22 Q 41,56 39,90 L 34,186 L 13,186 L 0,72"),
  pair(:trim, "M 12,180 L 35,180 L 35,190 L 13,190 Z"),
  waistband,
  pockets,
  fly,
  buttons(0, [20]),
]

pub const wide_pants: List<Piece> = [
  pair(:cloth, "M 0,22 L 31,22 Q 40,56 54,187 Q 30,192 7,189 L 0,72"),
  waistband,
  pockets,
  fly,
  pair(:stitch, "M 15,40 L 30,188"),
  buttons(0, [20]),
]

pub const cuffed_shorts: List<Piece> = [
  pair(:cloth, "M 0,54 L 42,54 Q 54,90 59,142 L 9,150 L 0,114"),
  pair(:trim, "M 0,47 L 41,44 L 43,56 L 0,59 M 7,142 L 60,134 L 61,147 L 10,155 Z"),
  pair(:seam, "M 28,58 Q 31,80 50,84 M 21,46 V 60"),
  single(:seam, "M 0,59 V 114 M 9,59 V 90 Q 9,98 0,100"),
  buttons(0, [53]),
]

pub const easy_shorts: List<Piece> = [
  pair(:cloth, "M 0,58 L 42,58 Q 56,90 62,132 Q 40,150 8,148 L 0,120"),
  pair(:trim, "M 0,52 L 41,49 L 43,62 L 0,65"),
  pair(:seam, "M 12,54 v 8 M 20,53 v 8 M 28,53 v 8 M 36,52 v 8"),
  single(:seam, "M 0,65 V 120"),
  pair(:stitch, "M 61,127 Q 40,144 7,143"),
  pair(:cord, "M 0,60 Q 16,50 14,62 Q 10,68 0,60 Q 8,74 7,88"),
]
