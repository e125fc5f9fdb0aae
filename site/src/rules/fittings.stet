// Works out which sizes in a maker's chart fit a body, by the rule in size_rule.stet.
import ./bodies { Body, Cut, Measure, Millimeters, cut_of, depends_on }
import ./charts { Span, chart, charts_rise, span }
import ./garments { Garment, LabelSize, Maker }
import ./rooms { Leeway, Room }
import ./size_rule {
  allowed, can_wear, given, is_measured_for, is_smallest_wearable, is_their_size, matters,
}

// With up to this much to spare a note says "Fits", and with more it says "Loose by". Which sizes
// are listed goes by the shopper's Room, which is never less than this.
const spare_centimeters = 6

// A size that's loose no longer fits, but is within the room that the shopper allows.
pub type Ease = tight | right | roomy | loose | too_loose

fn ease_in(cell: Span, length: Millimeters, room: Room) -> Ease {
  if length > cell.most { return :tight }
  if length >= cell.least { return :right }
  if length + spare_centimeters * 10 >= cell.least { return :roomy }
  if length + room.millimeters >= cell.least { :loose } else { :too_loose }
}

// A body, held against one maker's chart for one cut.
pub data Fitting { body: Body, leeway: Leeway, maker: Maker, cut: Cut }

pub fn Fitting.of(body: Body, leeway: Leeway, garment: Garment) -> Fitting {
  claim result.body == body and result.leeway == leeway and result.maker == garment.maker
  claim every measure: Measure {
    result.length(measure) == if matters(measure, garment) { given(body, measure) } else { none }
  }

  Fitting { body, leeway, maker: garment.maker, cut: cut_of(garment.style.kind) }
}

// Returns none for a measurement that wasn't given, or that doesn't matter to this cut.
pub fn Fitting.length(self, measure: Measure) -> Millimeters? {
  if depends_on(@cut, measure) { @body.get(measure) } else { none }
}

pub fn Fitting.ease(self, size: LabelSize, measure: Measure) -> Ease? {
  spec least = 10 * Int(chart(@maker, measure)[Int(size)])
  spec most = 10 * Int(chart(@maker, measure)[Int(size) + 1])
  spec loosest = least - 10 * allowed(@leeway, measure)
  claim (result is none) == (@length(measure) is none)
  claim if @length(measure) is some(length) {
    (result == :tight) == (length > most)
      and (result == :right) == (least <= length <= most)
      and (result == :loose) == (loosest <= length < least - 60)
      and (result == :too_loose) == (length < loosest)
  }

  ease_in(span(@maker, size, measure), try @length(measure), @leeway.room(measure))
}

// How far the measurement is under the bottom of the size's range.
pub fn Fitting.spare(self, size: LabelSize, measure: Measure) -> Int? {
  span(@maker, size, measure).least - (try @length(measure))
}

pub fn Fitting.is_measured(self) -> Bool {
  claim result
    == (@body.waist is not none
      or (@body.chest is not none and @cut != :bottom)
      or (@body.hips is not none and @cut != :top))

  Measure.all.any(measure => @length(measure) is not none)
}

fn Fitting.is_anywhere(self, size: LabelSize, ease: Ease) -> Bool {
  Measure.all.any(measure => @ease(size, measure) == ease)
}

// Whether a size is wearable by this code's own lengths and ranges, so it's no independent check.
// That's size_rule.can_wear, which needs a garment. A Fitting has none, so its claims use this, and
// fitting_finds_their_size proves that the two agree.
pub spec fn Fitting.accepts(self, size: LabelSize) -> Bool {
  every measure: Measure {
    if depends_on(@cut, measure) and @body.get(measure) is some(length) {
      span(@maker, size, measure).least - 10 * allowed(@leeway, measure)
        <= length
        <= span(@maker, size, measure).most
    }
  }
}

pub spec fn is_tight(fitting: Fitting, size: LabelSize) -> Bool {
  any measure: Measure { fitting.ease(size, measure) == :tight }
}

pub fn Fitting.smallest_not_tight(self) -> LabelSize? {
  claim if result is some(size) { not is_tight(self, size) }
  claim every size: LabelSize {
    is_tight(self, size) or (result is some(smallest) and Int(smallest) <= Int(size))
  }

  LabelSize.all.first_where(size => not @is_anywhere(size, :tight))
}

// The smallest size that's tight nowhere, unless that one is too loose somewhere.
pub fn Fitting.best_size(self) -> LabelSize? {
  claim if result is some(size) { @accepts(size) }

  // Nobody is told that there's no size for them, or sent to a larger one, when this one would do.
  claim every size: LabelSize {
    if @accepts(size) { result is some(best) and Int(best) <= Int(size) }
  }

  // Charts only rise, so if the first size that isn't tight is too loose, so are the larger ones.
  proof charts_rise(@maker)
  prove every other: LabelSize {
    @accepts(other) == not (@is_anywhere(other, :tight) or @is_anywhere(other, :too_loose))
  }

  size = try @smallest_not_tight()
  if @is_anywhere(size, :too_loose) { none } else { size }
}

// The sizes that count as the shopper's, from the smallest.
pub fn Fitting.sizes(self) -> List<LabelSize> {
  claim every size: LabelSize {
    result.has(size)
      == (not @is_measured()
        or (@best_size() is some(best)
          and (size == best
            or (@leeway.next_size_up and Int(size) == Int(best) + 1 and @accepts(size)))))
  }

  if not @is_measured() { return LabelSize.all }
  best = @best_size() else return []
  if not @leeway.next_size_up { return [best] }
  larger = LabelSize.all.get(Int(best) + 1) else return [best]
  if @is_anywhere(larger, :too_loose) { [best] } else { [best, larger] }
}

// For any garment, the code above gives just what the independent rule does.
pub proof fn fitting_finds_their_size(body: Body, leeway: Leeway, garment: Garment) {
  spec fitting = Fitting.of(body, leeway, garment)
  claim every size: LabelSize {
    fitting.accepts(size) == can_wear(body, leeway, garment, size)
  }

  claim fitting.is_measured() == is_measured_for(body, garment)
  claim every size: LabelSize {
    is_smallest_wearable(body, leeway, garment, size) == (fitting.best_size() == size)
  }

  claim every size: LabelSize {
    is_their_size(body, leeway, garment, size) == fitting.sizes().has(size)
  }
}
