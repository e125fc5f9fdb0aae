// The makers' size charts, and which size in one fits a body.
import ./garments { Garment, Kind, LabelSize, Maker }

// A size still fits if it's cut for a body that's this many centimeters larger. Without that
// allowance, anyone whose chest and hips are in different rows of a chart could never buy a dress.
pub const spare_centimeters = 6

pub table Measure | label: Str {
  chest           | "Chest"
  waist           | "Waist"
  hips            | "Hips"
}

// The range is wider than any chart. It catches a number that's only half typed.
pub type Millimeters = Int where 500 <= it <= 2000

pub data Body { chest: Millimeters? = none, waist: Millimeters? = none, hips: Millimeters? = none }

pub fn Body.get(self, measure: Measure) -> Millimeters? {
  match measure {
    :chest => @chest
    :waist => @waist
    :hips => @hips
  }
}

pub fn Body.set(edit self, measure: Measure, length: Millimeters?) {
  claim every other: Measure {
    given(self, other) == if other == measure { length } else { given(old self, other) }
  }

  match measure {
    :chest => @chest = length
    :waist => @waist = length
    :hips => @hips = length
  }
}

// How far under a chart's range a measurement may be. The names are in centimeters.
pub table Room | millimeters: Int {
  six          | 60
  twelve       | 120
  eighteen     | 180
}

// What a shopper will accept, beyond a size that fits.
pub data Leeway {
  chest: Room = :six,
  waist: Room = :six,
  hips: Room = :six,
  next_size_up: Bool = false,
}

pub fn Leeway.room(self, measure: Measure) -> Room {
  claim result.millimeters == 10 * allowed(self, measure)

  match measure {
    :chest => @chest
    :waist => @waist
    :hips => @hips
  }
}

pub fn Leeway.set_room(edit self, measure: Measure, room: Room) {
  claim @next_size_up == old @next_size_up
  claim every other: Measure {
    @room(other) == if other == measure { room } else { old @room(other) }
  }

  match measure {
    :chest => @chest = room
    :waist => @waist = room
    :hips => @hips = room
  }
}

// A room that's already larger stays as it is.
pub fn Leeway.raised_to(self, least: Room) -> Leeway {
  claim result.next_size_up == @next_size_up
  claim every measure: Measure {
    10 * allowed(result, measure) == max(10 * allowed(self, measure), least.millimeters)
  }

  Leeway {
    ..self,
    chest: @chest.at_least(least),
    waist: @waist.at_least(least),
    hips: @hips.at_least(least),
  }
}

fn Room.at_least(self, least: Room) -> Room {
  if @millimeters < least.millimeters { least } else { self }
}

// The part of the body that a garment covers, which decides the measurements that matter.
pub table Cut | label: Str {
  top         | "Tops"
  bottom      | "Bottoms"
  full        | "Full length"
}

pub table cut_of(kind: Kind) -> Cut {
  :tees or :shirts or :knitwear or :sweatshirts or :jackets => :top
  :skirts or :pants or :shorts                              => :bottom
  :coats or :dresses or :overalls                           => :full
}

pub table depends_on(cut: Cut, measure: Measure) -> Bool {
  :top    | :hips  => false
  :bottom | :chest => false
  _       | _      => true
}

// In centimeters. XS runs from the first number to the second, S from the second to the third, and
// so on.
table chart(maker: Maker, measure: Measure) -> [u8; 8] {
  :alder    | :chest => [80, 86, 92, 98, 104, 112, 120, 130]
  :alder    | :waist => [64, 70, 76, 82, 88, 96, 104, 114]
  :alder    | :hips  => [86, 92, 98, 104, 110, 118, 126, 136]
  :bruna    | :chest => [82, 88, 94, 102, 110, 120, 132, 146]
  :bruna    | :waist => [62, 68, 74, 82, 90, 100, 112, 126]
  :bruna    | :hips  => [92, 98, 104, 112, 120, 130, 142, 156]
  :fjellby  | :chest => [84, 90, 96, 102, 108, 116, 124, 132]
  :fjellby  | :waist => [68, 74, 80, 86, 92, 100, 108, 116]
  :fjellby  | :hips  => [86, 92, 98, 104, 110, 116, 122, 130]
  :kinu     | :chest => [74, 80, 85, 90, 96, 102, 108, 114]
  :kinu     | :waist => [58, 64, 69, 74, 80, 86, 92, 98]
  :kinu     | :hips  => [80, 86, 91, 96, 102, 107, 112, 118]
  :longacre | :chest => [86, 94, 102, 110, 118, 126, 136, 148]
  :longacre | :waist => [72, 80, 88, 96, 104, 114, 126, 140]
  :longacre | :hips  => [88, 96, 104, 112, 120, 128, 136, 146]
  :odile    | :chest => [78, 83, 88, 93, 99, 105, 112, 120]
  :odile    | :waist => [60, 65, 70, 75, 81, 87, 94, 102]
  :odile    | :hips  => [86, 91, 96, 101, 107, 113, 120, 128]
}

// A cell of a chart, in millimeters. Both ends are included.
pub data Span { least: Int, most: Int }

pub fn span(maker: Maker, size: LabelSize, measure: Measure) -> Span {
  edges = chart(maker, measure)
  Span { least: Int(edges[Int(size)]) * 10, most: Int(edges[Int(size) + 1]) * 10 }
}

pub proof fn charts_rise(maker: Maker) {
  claim every measure: Measure {
    every a: LabelSize {
      every b: LabelSize {
        if Int(a) < Int(b) {
          span(maker, a, measure).least < span(maker, b, measure).least
        }
      }
    }
  }
}

// A size that's loose no longer fits, but is within the room that the shopper allows.
pub type Ease = tight | right | roomy | loose | too_loose

fn Span.ease(self, length: Millimeters, room: Room) -> Ease {
  if length > @most { return :tight }
  if length >= @least { return :right }
  if length + spare_centimeters * 10 >= @least { return :roomy }
  if length + room.millimeters >= @least { :loose } else { :too_loose }
}

// A body, held against one maker's chart for one cut.
pub data Fitting { body: Body, leeway: Leeway = Leeway {}, maker: Maker, cut: Cut }

pub fn Body.fitting(self, leeway: Leeway, garment: Garment) -> Fitting {
  claim result.body == self and result.leeway == leeway and result.maker == garment.maker
  claim every measure: Measure {
    result.length(measure) == if matters(measure, garment) { given(self, measure) } else { none }
  }

  Fitting { body: self, leeway, maker: garment.maker, cut: cut_of(garment.style.kind) }
}

// Returns none for a measurement that wasn't given, or that doesn't matter to this cut.
pub fn Fitting.length(self, measure: Measure) -> Millimeters? {
  if depends_on(@cut, measure) { @body.get(measure) } else { none }
}

pub fn Fitting.ease(self, size: LabelSize, measure: Measure) -> Ease? {
  spec least = 10 * Int(chart(@maker, measure)[Int(size)])
  spec most = 10 * Int(chart(@maker, measure)[Int(size) + 1])
  spec loosest = least - 10 * allowed(@leeway, measure)
  claim (result is none) == (@length(measure) is none)
  claim if @length(measure) is some(length) {
    (result == :tight) == (length > most)
      and (result == :right) == (least <= length <= most)
      and (result == :loose) == (loosest <= length < least - 60)
      and (result == :too_loose) == (length < loosest)
  }

  span(@maker, size, measure).ease(try @length(measure), @leeway.room(measure))
}

// How far the measurement is under the bottom of the size's range.
pub fn Fitting.spare(self, size: LabelSize, measure: Measure) -> Int? {
  span(@maker, size, measure).least - (try @length(measure))
}

pub fn Fitting.is_measured(self) -> Bool {
  claim result
    == (@body.waist is not none
      or (@body.chest is not none and @cut != :bottom)
      or (@body.hips is not none and @cut != :top))

  Measure.all.any(measure => @length(measure) is not none)
}

fn Fitting.is_anywhere(self, size: LabelSize, ease: Ease) -> Bool {
  Measure.all.any(measure => @ease(size, measure) == ease)
}

pub spec fn is_tight(fitting: Fitting, size: LabelSize) -> Bool {
  any measure: Measure { fitting.ease(size, measure) == :tight }
}

pub fn Fitting.smallest_not_tight(self) -> LabelSize? {
  claim if result is some(size) { not is_tight(self, size) }
  claim every size: LabelSize {
    is_tight(self, size) or (result is some(smallest) and Int(smallest) <= Int(size))
  }

  LabelSize.all.first_where(size => not @is_anywhere(size, :tight))
}

// The smallest size that's tight nowhere, unless that one is too loose somewhere.
pub fn Fitting.best_size(self) -> LabelSize? {
  claim if result is some(size) { is_wearable(self, size) }

  // Nobody is told that there's no size for them, or sent to a larger one, when this one would do.
  claim every size: LabelSize {
    if is_wearable(self, size) { result is some(best) and Int(best) <= Int(size) }
  }

  // Charts only rise, so if the first size that isn't tight is too loose, so are the larger ones.
  proof charts_rise(@maker)
  prove every other: LabelSize {
    is_wearable(self, other) == not (@is_anywhere(other, :tight) or @is_anywhere(other, :too_loose))
  }

  size = try @smallest_not_tight()
  if @is_anywhere(size, :too_loose) { none } else { size }
}

// The sizes that count as the shopper's, from the smallest.
pub fn Fitting.sizes(self) -> List<LabelSize> {
  claim every size: LabelSize {
    result.has(size)
      == (not @is_measured()
        or (@best_size() is some(best)
          and (size == best
            or (@leeway.next_size_up and Int(size) == Int(best) + 1 and is_wearable(self, size)))))
  }

  if not @is_measured() { return LabelSize.all }
  best = @best_size() else return []
  if not @leeway.next_size_up { return [best] }
  larger = LabelSize.all.get(Int(best) + 1) else return [best]
  if @is_anywhere(larger, :too_loose) { [best] } else { [best, larger] }
}

// No measurement that matters is over what the chart gives for the size, or further under
// than its room.
pub spec fn is_wearable(fitting: Fitting, size: LabelSize) -> Bool {
  every measure: Measure {
    if depends_on(fitting.cut, measure) and fitting.body.get(measure) is some(length) {
      span(fitting.maker, size, measure).least - 10 * allowed(fitting.leeway, measure)
        <= length
        <= span(fitting.maker, size, measure).most
    }
  }
}

// The rule about sizes, as the README gives it. The claims use these definitions, so they call none
// of the code above, and share only the charts' numbers with it. Without a measurement that
// matters, every size is the shopper's.
pub spec fn is_their_size(body: Body, leeway: Leeway, garment: Garment, size: LabelSize) -> Bool {
  not is_measured_for(body, garment)
    or is_smallest_wearable(body, leeway, garment, size)
    or (leeway.next_size_up and can_wear(body, leeway, garment, size) and any below: LabelSize {
      Int(below) + 1 == Int(size) and is_smallest_wearable(body, leeway, garment, below)
    })
}

pub spec fn is_measured_for(body: Body, garment: Garment) -> Bool {
  any measure: Measure {
    matters(measure, garment) and given(body, measure) is not none
  }
}

pub spec fn is_smallest_wearable(
  body: Body,
  leeway: Leeway,
  garment: Garment,
  size: LabelSize,
) -> Bool {
  can_wear(body, leeway, garment, size) and every other: LabelSize {
    if can_wear(body, leeway, garment, other) { Int(size) <= Int(other) }
  }
}

pub spec fn can_wear(body: Body, leeway: Leeway, garment: Garment, size: LabelSize) -> Bool {
  every measure: Measure {
    if matters(measure, garment) and given(body, measure) is some(length) {
      10 * (Int(chart(garment.maker, measure)[Int(size)]) - allowed(leeway, measure))
        <= length
        <= 10 * Int(chart(garment.maker, measure)[Int(size) + 1])
    }
  }
}

spec fn matters(measure: Measure, garment: Garment) -> Bool {
  match measure {
    :chest => garment.style.kind is not (:skirts | :pants | :shorts)
    :waist => true
    :hips => garment.style.kind is :skirts | :pants | :shorts | :dresses | :coats | :overalls
  }
}

spec fn given(body: Body, measure: Measure) -> Millimeters? {
  if measure == :chest { body.chest } else if measure == :waist { body.waist } else { body.hips }
}

// The room at one place, in centimeters.
pub spec fn allowed(leeway: Leeway, measure: Measure) -> Int {
  room = if measure == :chest {
    leeway.chest
  } else if measure == :waist {
    leeway.waist
  } else {
    leeway.hips
  }

  if room == :six { 6 } else if room == :twelve { 12 } else { 18 }
}

pub proof fn fitting_finds_their_size(body: Body, leeway: Leeway, garment: Garment) {
  spec fitting = body.fitting(leeway, garment)
  claim every size: LabelSize {
    is_wearable(fitting, size) == can_wear(body, leeway, garment, size)
  }

  claim fitting.is_measured() == is_measured_for(body, garment)
  claim every size: LabelSize {
    is_smallest_wearable(body, leeway, garment, size) == (fitting.best_size() == size)
  }

  claim every size: LabelSize {
    is_their_size(body, leeway, garment, size) == fitting.sizes().has(size)
  }
}
