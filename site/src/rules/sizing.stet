// The makers' size charts, and which size in one fits a body.
import ./garments { Garment, Kind, LabelSize, Maker }

// A size may be cut for a body that's this many centimeters larger. Without that allowance, anyone
// whose chest and hips are in different rows of a chart could never buy a dress.
pub const spare_centimeters = 6

pub table Measure | label: Str {
  chest           | "Chest"
  waist           | "Waist"
  hips            | "Hips"
}

// The range is wider than any chart. It catches a number that's only half typed.
pub type Millimeters = Int where 500 <= it <= 2000

pub data Body { chest: Millimeters? = none, waist: Millimeters? = none, hips: Millimeters? = none }

pub fn Body.get(self, measure: Measure) -> Millimeters? {
  match measure {
    :chest => @chest
    :waist => @waist
    :hips => @hips
  }
}

pub fn Body.set(edit self, measure: Measure, length: Millimeters?) {
  claim every other: Measure {
    given(self, other) == if other == measure { length } else { given(old self, other) }
  }

  match measure {
    :chest => @chest = length
    :waist => @waist = length
    :hips => @hips = length
  }
}

// The part of the body that a garment covers, which decides the measurements that matter.
pub table Cut | label: Str {
  top         | "Tops"
  bottom      | "Bottoms"
  full        | "Full length"
}

pub table cut_of(kind: Kind) -> Cut {
  :tees or :shirts or :knitwear or :sweatshirts or :jackets => :top
  :skirts or :pants or :shorts                              => :bottom
  :coats or :dresses or :overalls                           => :full
}

pub table depends_on(cut: Cut, measure: Measure) -> Bool {
  :top    | :hips  => false
  :bottom | :chest => false
  _       | _      => true
}

// In centimeters. XS runs from the first number to the second, S from the second to the third, and
// so on.
table chart(maker: Maker, measure: Measure) -> [u8; 8] {
  :alder    | :chest => [80, 86, 92, 98, 104, 112, 120, 130]
  :alder    | :waist => [64, 70, 76, 82, 88, 96, 104, 114]
  :alder    | :hips  => [86, 92, 98, 104, 110, 118, 126, 136]
  :bruna    | :chest => [82, 88, 94, 102, 110, 120, 132, 146]
  :bruna    | :waist => [62, 68, 74, 82, 90, 100, 112, 126]
  :bruna    | :hips  => [92, 98, 104, 112, 120, 130, 142, 156]
  :fjellby  | :chest => [84, 90, 96, 102, 108, 116, 124, 132]
  :fjellby  | :waist => [68, 74, 80, 86, 92, 100, 108, 116]
  :fjellby  | :hips  => [86, 92, 98, 104, 110, 116, 122, 130]
  :kinu     | :chest => [74, 80, 85, 90, 96, 102, 108, 114]
  :kinu     | :waist => [58, 64, 69, 74, 80, 86, 92, 98]
  :kinu     | :hips  => [80, 86, 91, 96, 102, 107, 112, 118]
  :longacre | :chest => [86, 94, 102, 110, 118, 126, 136, 148]
  :longacre | :waist => [72, 80, 88, 96, 104, 114, 126, 140]
  :longacre | :hips  => [88, 96, 104, 112, 120, 128, 136, 146]
  :odile    | :chest => [78, 83, 88, 93, 99, 105, 112, 120]
  :odile    | :waist => [60, 65, 70, 75, 81, 87, 94, 102]
  :odile    | :hips  => [86, 91, 96, 101, 107, 113, 120, 128]
}

// A cell of a chart, in millimeters. Both ends are included.
pub data Span { least: Int, most: Int }

pub fn span(maker: Maker, size: LabelSize, measure: Measure) -> Span {
  edges = chart(maker, measure)
  Span { least: Int(edges[Int(size)]) * 10, most: Int(edges[Int(size) + 1]) * 10 }
}

proof fn charts_rise(maker: Maker) {
  claim every measure: Measure {
    every a: LabelSize {
      every b: LabelSize {
        if Int(a) < Int(b) {
          span(maker, a, measure).least < span(maker, b, measure).least
        }
      }
    }
  }
}

pub type Ease = tight | right | roomy | loose

fn Span.ease(self, length: Millimeters) -> Ease {
  if length > @most { return :tight }
  if length >= @least { return :right }
  if length + spare_centimeters * 10 >= @least { :roomy } else { :loose }
}

// A body, held against one maker's chart for one cut.
pub data Fitting { body: Body, maker: Maker, cut: Cut }

pub fn Body.fitting(self, garment: Garment) -> Fitting {
  claim result.body == self and result.maker == garment.maker
  claim every measure: Measure {
    result.length(measure) == if matters(measure, garment) { given(self, measure) } else { none }
  }

  Fitting { body: self, maker: garment.maker, cut: cut_of(garment.style.kind) }
}

// Returns none for a measurement that wasn't given, or that doesn't matter to this cut.
pub fn Fitting.length(self, measure: Measure) -> Millimeters? {
  if depends_on(@cut, measure) { @body.get(measure) } else { none }
}

pub fn Fitting.ease(self, size: LabelSize, measure: Measure) -> Ease? {
  spec least = 10 * Int(chart(@maker, measure)[Int(size)])
  spec most = 10 * Int(chart(@maker, measure)[Int(size) + 1])
  claim (result is none) == (@length(measure) is none)
  claim if @length(measure) is some(length) {
    (result == :tight) == (length > most)
      and (result == :right) == (least <= length <= most)
      and (result == :loose) == (length < least - 60)
  }

  span(@maker, size, measure).ease(try @length(measure))
}

pub fn Fitting.is_measured(self) -> Bool {
  claim result
    == (@body.waist is not none
      or (@body.chest is not none and @cut != :bottom)
      or (@body.hips is not none and @cut != :top))

  Measure.all.any(measure => @length(measure) is not none)
}

fn Fitting.is_anywhere(self, size: LabelSize, ease: Ease) -> Bool {
  Measure.all.any(measure => @ease(size, measure) == ease)
}

// The smallest size that's tight nowhere, unless that one is loose somewhere.
pub fn Fitting.best_size(self) -> LabelSize? {
  claim if result is some(size) { is_wearable(self, size) }

  // Nobody is told that there's no size for them, or sent to a larger one, when this one would do.
  claim every size: LabelSize {
    if is_wearable(self, size) { result is some(best) and Int(best) <= Int(size) }
  }

  // Charts only rise, so if the first size that isn't tight is loose, so are all the larger ones.
  proof charts_rise(@maker)
  prove every other: LabelSize {
    is_wearable(self, other) == not (@is_anywhere(other, :tight) or @is_anywhere(other, :loose))
  }

  size = try LabelSize.all.first_where(candidate => not @is_anywhere(candidate, :tight))
  if @is_anywhere(size, :loose) { none } else { size }
}

// No measurement that matters is over what the chart gives for the size, or more than 6 cm under.
pub spec fn is_wearable(fitting: Fitting, size: LabelSize) -> Bool {
  every measure: Measure {
    if depends_on(fitting.cut, measure) and fitting.body.get(measure) is some(length) {
      span(fitting.maker, size, measure).least - 60
        <= length
        <= span(fitting.maker, size, measure).most
    }
  }
}

// The rule about sizes, as the README gives it. The claims use these definitions, so they call none
// of the code above, and share only the charts' numbers with it. Without a measurement that
// matters, every size is the shopper's.
pub spec fn is_their_size(body: Body, garment: Garment, size: LabelSize) -> Bool {
  (every measure: Measure {
    not matters(measure, garment) or given(body, measure) is none
  })
    or (can_wear(body, garment, size) and every other: LabelSize {
      if can_wear(body, garment, other) { Int(size) <= Int(other) }
    })
}

pub spec fn can_wear(body: Body, garment: Garment, size: LabelSize) -> Bool {
  every measure: Measure {
    if matters(measure, garment) and given(body, measure) is some(length) {
      10 * (Int(chart(garment.maker, measure)[Int(size)]) - 6)
        <= length
        <= 10 * Int(chart(garment.maker, measure)[Int(size) + 1])
    }
  }
}

spec fn matters(measure: Measure, garment: Garment) -> Bool {
  match measure {
    :chest => garment.style.kind is not (:skirts | :pants | :shorts)
    :waist => true
    :hips => garment.style.kind is :skirts | :pants | :shorts | :dresses | :coats | :overalls
  }
}

spec fn given(body: Body, measure: Measure) -> Millimeters? {
  if measure == :chest { body.chest } else if measure == :waist { body.waist } else { body.hips }
}

pub proof fn fitting_finds_their_size(body: Body, garment: Garment) {
  spec fitting = body.fitting(garment)
  claim every size: LabelSize { is_wearable(fitting, size) == can_wear(body, garment, size) }
  claim every size: LabelSize {
    is_their_size(body, garment, size) == (not fitting.is_measured() or fitting.best_size() == size)
  }
}
