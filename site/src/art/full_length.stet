import ./pieces { Piece, buttons, pair, single }

const coat_sleeves = pair(:cloth, "M 37,26 Q 49,30 53,54 L 68,130 L 51,134 L 30,60 Z")

pub const trench: List<Piece> = [
  pair(:lining, "M 0,11 L 13,10 L 16,60 L 0,60"),
  coat_sleeves,
  pair(:cloth, "M 0,50 L 15,17 L 37,26 Q 32,50 34,66 L 30,94 L 47,188 Q 22,193 0,193"),
  single(:seam, "M -18,100 L -21,191"),
  pair(:trim, "M 0,48 L 13,10 L 27,27 L 19,32 L 28,39 L 0,66"),
  pair(:trim, "M 0,89 L 31,89 L 32,98 L 0,98 M 48,120 L 65,116 L 66,122 L 49,126 Z"),
  pair(:seam, "M 26,116 L 32,138"),
  single(:cord, "M -5,88 h 10 v 11 h -10 Z"),
  buttons(11, [66, 80, 110, 126]),
  buttons(-11, [66, 80, 110, 126]),
]

pub const duffle: List<Piece> = [
  coat_sleeves,
  pair(:cloth, "M 0,30 L 15,18 L 37,26 Q 33,50 35,70 L 44,184 Q 22,188 0,188"),
  single(:seam, "M 0,44 V 188"),
  pair(:stitch, "M 0,58 L 34,56"),
  pair(:trim, "M 0,6 Q 20,6 27,24 Q 23,42 0,46"),
  pair(:lining, "M 0,14 Q 13,14 16,23 Q 13,35 0,42"),
  pair(:trim, "M 15,134 L 35,134 L 36,160 L 16,160 Z"),
  pair(:cord, "M 0,70 L 12,70 M 0,94 L 12,94 M 0,118 L 12,118"),
  single(:button, "M 3,67 v 6 M 3,91 v 6 M 3,115 v 6"),
]

pub const sundress: List<Piece> = [
  pair(:trim, "M 17,10 L 21,10 L 21,44 L 17,44 Z"),
  pair(:cloth, "M 0,80 L 22,80 Q 46,120 64,178 Q 48,190 32,186 Q 16,194 0,190"),
  pair(:cloth, "M 0,50 Q 10,38 19,38 Q 26,42 29,50 L 22,82 L 0,82"),
  pair(:trim, "M 0,78 L 23,78 L 24,85 L 0,85"),
  pair(:seam, "M 15,96 Q 26,140 32,186 M 5,96 L 8,150"),
]

pub const shirt_dress: List<Piece> = [
  pair(:lining, "M 0,10 L 12,9 L 15,40 L 0,40"),
  pair(:cloth, "M 34,22 Q 46,28 57,56 L 38,65 L 27,50 Z"),
  pair(:cloth, "M 0,30 L 14,14 L 34,22 Q 29,40 31,56 L 25,86 Q 42,130 48,184 Q 24,192 0,192"),
  pair(:seam, "M 4,32 V 192"),
  pair(:trim, "M 0,31 Q 10,24 12,9 L 19,14 Q 21,30 13,41 Z"),
  buttons(0, [44, 58, 72, 122, 140, 158, 176]),
  pair(:trim, "M 0,82 L 26,82 L 27,90 L 0,90"),
  pair(:trim, "M 0,86 L 16,112 L 9,115 Z"),
]

pub const tiered_dress: List<Piece> = [
  pair(:lining, "M 0,20 Q 10,20 16,15 L 18,44 L 0,44"),
  pair(:cloth, "M 30,19 Q 54,20 54,52 L 36,60 L 24,46 Z"),
  pair(:trim, "M 35,58 L 54,50 L 55,56 L 38,63 Z"),
  pair(:cloth, "M 0,140 L 46,140 Q 56,160 60,184 Q 44,192 30,189 Q 16,195 0,192"),
  pair(:cloth, "M 0,100 L 35,102 Q 44,120 47,143 Q 24,151 0,150"),
  pair(:cloth, "M 0,66 L 27,66 Q 34,84 36,105 Q 18,111 0,110"),
  pair(:cloth, "M 0,38 Q 16,38 16,15 L 30,19 Q 27,36 29,50 L 27,68 Q 14,72 0,72"),
  pair(:seam, "M 7,73 v 10 M 19,72 L 21,82 M 9,111 v 12 M 25,109 L 27,121"),
  pair(:seam, "M 8,151 v 14 M 23,150 L 25,164 M 37,147 L 40,161"),
]

pub const overalls: List<Piece> = [
  pair(:trim, "M 15,8 L 23,9 L 20,44 L 12,44 Z"),
  pair(:cloth, "M 0,38 L 21,38 Q 22,68 32,74 Q 38,110 37,188 L 9,188 L 0,116"),
  pair(:trim, "M 0,50 L 12,50 L 12,66 L 0,70 M 8,182 L 38,182 L 38,192 L 9,192 Z"),
  pair(:stitch, "M 0,78 L 32,78"),
  pair(:seam, "M 19,79 Q 21,95 35,97"),
  single(:seam, "M 0,79 V 116"),
  pair(:button, "M 16,42 v 0.1 M 29,83 v 0.1"),
]
