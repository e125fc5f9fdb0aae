// The makers' size charts.
import ./bodies { Measure }
import ./garments { LabelSize, Maker }

// In centimeters. XS runs from the first number to the second, S from the second to the third, and
// so on.
pub table chart(maker: Maker, measure: Measure) -> [u8; 8] {
  :alder    | :chest => [80, 86, 92, 98, 104, 112, 120, 130]
  :alder    | :waist => [64, 70, 76, 82, 88, 96, 104, 114]
  :alder    | :hips  => [86, 92, 98, 104, 110, 118, 126, 136]
  :bruna    | :chest => [82, 88, 94, 102, 110, 120, 132, 146]
  :bruna    | :waist => [62, 68, 74, 82, 90, 100, 112, 126]
  :bruna    | :hips  => [92, 98, 104, 112, 120, 130, 142, 156]
  :fjellby  | :chest => [84, 90, 96, 102, 108, 116, 124, 132]
  :fjellby  | :waist => [68, 74, 80, 86, 92, 100, 108, 116]
  :fjellby  | :hips  => [86, 92, 98, 104, 110, 116, 122, 130]
  :kinu     | :chest => [74, 80, 85, 90, 96, 102, 108, 114]
  :kinu     | :waist => [58, 64, 69, 74, 80, 86, 92, 98]
  :kinu     | :hips  => [80, 86, 91, 96, 102, 107, 112, 118]
  :longacre | :chest => [86, 94, 102, 110, 118, 126, 136, 148]
  :longacre | :waist => [72, 80, 88, 96, 104, 114, 126, 140]
  :longacre | :hips  => [88, 96, 104, 112, 120, 128, 136, 146]
  :odile    | :chest => [78, 83, 88, 93, 99, 105, 112, 120]
  :odile    | :waist => [60, 65, 70, 75, 81, 87, 94, 102]
  :odile    | :hips  => [86, 91, 96, 101, 107, 113, 120, 128]
}

// A cell of a chart, in millimeters. Both ends are included.
pub data Span { least: Int, most: Int }

pub fn span(maker: Maker, size: LabelSize, measure: Measure) -> Span {
  edges = chart(maker, measure)
  Span { least: Int(edges[Int(size)]) * 10, most: Int(edges[Int(size) + 1]) * 10 }
}

pub proof fn charts_rise(maker: Maker) {
  claim every measure: Measure {
    every a: LabelSize {
      every b: LabelSize {
        if Int(a) < Int(b) {
          span(maker, a, measure).least < span(maker, b, measure).least
        }
      }
    }
  }
}
