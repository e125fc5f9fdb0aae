import ./pieces { Piece, buttons, pair, single }

const back_of_neck = pair(:lining, "M 0,30 Q 12,30 20,26 L 20,100 L 0,100")
const torso = pair(:cloth, "M 0,44 Q 17,44 20,26 L 48,36 Q 42,60 44,80 L 45,172 Q 22,176 0,176")

const knit_torso =
  pair(:cloth, "M 0,44 Q 17,44 20,26 L 48,36 Q 42,60 44,80 Q 49,150 43,164 L 0,166")

const crew_neck = pair(:trim, "M 0,43 Q 16,43 19,26 L 24,27 Q 21,49 0,49")
const short_sleeves = pair(:cloth, "M 48,36 Q 62,44 79,74 L 55,90 L 40,74 Z")
const long_sleeves = pair(:cloth, "M 48,36 Q 62,42 68,70 Q 86,130 85,155 L 66,159 L 40,76 Z")
const cuffs = pair(:trim, "M 67,158 L 84,154 L 85,167 L 71,170 Z")
const hem_band = pair(:trim, "M 0,165 L 43,163 L 41,176 L 0,178")
const hem_ribs = pair(:seam, "M 4,167 v 9 M 12,167 v 9 M 20,166 v 9 M 28,166 v 9 M 36,165 v 9")
const tee_hems = pair(:stitch, "M 76,70 L 52,86 M 0,171 Q 22,171 45,167")
const collar = pair(:trim, "M 0,46 Q 14,38 16,21 L 25,27 Q 26,44 17,58 Z")
const collar_stand = pair(:lining, "M 0,22 L 16,21 L 20,50 L 0,50")

pub const crew_tee: List<Piece> = [back_of_neck, short_sleeves, torso, crew_neck, tee_hems]

pub const v_neck: List<Piece> = [
  back_of_neck,
  short_sleeves,
  pair(:cloth, "M 0,62 L 20,26 L 48,36 Q 42,60 44,80 Q 37,120 45,172 Q 22,176 0,176"),
  pair(:trim, "M 0,59 L 19,26 L 24,27 L 0,69"),
  tee_hems,
]

pub const tank: List<Piece> = [
  pair(:lining, "M 0,38 Q 16,38 22,24 L 24,70 L 0,70"),
  pair(:cloth, "M 0,62 Q 22,62 22,24 L 34,26 Q 32,68 45,78 Q 40,120 48,172 Q 22,180 0,180"),
  pair(:stitch, "M 0,66 Q 26,66 25,26 M 0,175 Q 22,175 47,167"),
]

pub const oxford: List<Piece> = [
  collar_stand,
  long_sleeves,
  pair(:cloth, "M 0,44 L 20,26 L 48,36 Q 42,60 44,80 L 44,164 Q 30,184 0,184"),
  cuffs,
  pair(:seam, "M 5,48 V 184"),
  single(:seam, "M 16,72 h 19 v 20 l -9.5,4 l -9.5,-4 Z"),
  collar,
  buttons(0, [58, 80, 102, 124, 146, 168]),
]

pub const camp_shirt: List<Piece> = [
  pair(:lining, "M 0,23 L 17,22 L 20,74 L 0,74"),
  pair(:cloth, "M 48,36 Q 64,44 82,86 L 56,98 L 40,74 Z"),
  pair(:cloth, "M 0,68 L 20,26 L 48,36 Q 44,60 47,84 L 48,172 L 0,174"),
  single(:seam, "M -4,70 V 174"),
  pair(:trim, "M 0,68 L 17,22 L 32,42 L 21,46 L 27,54 Z"),
  pair(:stitch, "M 80,81 L 53,93"),
  buttons(1, [82, 106, 130, 154]),
]

pub const sweater: List<Piece> = [
  back_of_neck,
  long_sleeves,
  knit_torso,
  crew_neck,
  cuffs,
  hem_band,
  hem_ribs,
]

pub const turtleneck: List<Piece> = [
  long_sleeves,
  knit_torso,
  pair(:trim, "M 0,15 Q 12,15 19,13 L 22,38 Q 14,47 0,47"),
  pair(:seam, "M 3,18 V 44 M 9,18 L 10,43 M 15,17 L 16,40"),
  cuffs,
  hem_band,
  hem_ribs,
]

pub const cardigan: List<Piece> = [
  back_of_neck,
  long_sleeves,
  pair(:cloth, "M 0,92 L 20,26 L 48,36 Q 42,60 44,80 Q 49,150 43,164 L 0,166"),
  cuffs,
  hem_band,
  hem_ribs,
  pair(:trim, "M 0,86 L 18,26 L 26,28 L 5,96 L 5,178 L 0,178"),
  pair(:trim, "M 16,128 L 37,128 L 37,151 L 16,151 Z"),
  buttons(0, [102, 123, 144, 165]),
]

pub const hoodie: List<Piece> = [
  long_sleeves,
  knit_torso,
  cuffs,
  hem_band,
  pair(:trim, "M 0,8 Q 24,8 32,32 Q 28,52 0,58"),
  pair(:lining, "M 0,18 Q 16,18 20,30 Q 16,44 0,54"),
  pair(:trim, "M 0,118 L 21,118 Q 23,134 33,140 L 31,156 L 0,156"),
  pair(:cord, "M 9,54 Q 12,70 9,88"),
]

pub const raglan: List<Piece> = [
  back_of_neck,
  knit_torso,
  pair(:trim, "M 22,26 L 48,35 Q 62,42 68,70 Q 86,130 85,155 L 66,159 L 44,86 Q 36,56 15,40 Z"),
  crew_neck,
  pair(:stitch, "M 9,49 L 0,61"),
  cuffs,
  hem_band,
]

pub const chore_jacket: List<Piece> = [
  collar_stand,
  long_sleeves,
  pair(:cloth, "M 0,44 L 20,26 L 48,36 Q 44,60 46,84 L 49,178 L 0,180"),
  cuffs,
  single(:seam, "M -5,48 V 180"),
  pair(:trim, "M 14,130 L 41,130 L 41,162 L 14,162 Z M 16,72 L 37,72 L 37,95 L 16,95 Z"),
  pair(:stitch, "M 14,136 L 41,136 M 16,78 L 37,78 M 0,175 L 48,173"),
  pair(:trim, "M 0,46 Q 14,38 16,21 L 28,27 Q 32,46 22,61 Z"),
  buttons(1, [62, 87, 112, 137, 162]),
]

pub const bomber: List<Piece> = [
  collar_stand,
  pair(:cloth, "M 48,36 Q 66,42 74,72 Q 94,134 84,155 L 67,159 Q 52,130 40,76 Z"),
  pair(:cloth, "M 0,48 L 20,26 L 48,36 Q 44,60 47,84 Q 55,142 42,156 L 0,158"),
  cuffs,
  pair(:trim, "M 0,157 L 42,155 L 40,169 L 0,171"),
  pair(:trim, "M 0,48 Q 14,38 16,21 L 25,27 Q 22,48 0,56"),
  pair(:seam, "M 26,112 L 30,111 L 38,138 L 34,139 Z"),
  single(:cord, "M 0,52 V 169 M 0,62 l 3,8"),
]
