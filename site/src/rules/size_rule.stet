// The rule about sizes, as README.md gives it. The code in fittings.stet is proved against these
// definitions, so they call none of the page's code, and share only the charts' numbers with it.
import ./bodies { Body, Measure, Millimeters }
import ./charts { chart }
import ./garments { Garment, LabelSize }
import ./rooms { Leeway }

// Without a measurement that matters, every size is the shopper's.
pub spec fn is_their_size(body: Body, leeway: Leeway, garment: Garment, size: LabelSize) -> Bool {
  not is_measured_for(body, garment)
    or is_smallest_wearable(body, leeway, garment, size)
    or (leeway.next_size_up and can_wear(body, leeway, garment, size) and any below: LabelSize {
      Int(below) + 1 == Int(size) and is_smallest_wearable(body, leeway, garment, below)
    })
}

pub spec fn is_measured_for(body: Body, garment: Garment) -> Bool {
  any measure: Measure {
    matters(measure, garment) and given(body, measure) is not none
  }
}

pub spec fn is_smallest_wearable(
  body: Body,
  leeway: Leeway,
  garment: Garment,
  size: LabelSize,
) -> Bool {
  can_wear(body, leeway, garment, size) and every other: LabelSize {
    if can_wear(body, leeway, garment, other) { Int(size) <= Int(other) }
  }
}

// No measurement that matters is over the chart's range, or further under it than its room.
pub spec fn can_wear(body: Body, leeway: Leeway, garment: Garment, size: LabelSize) -> Bool {
  every measure: Measure {
    if matters(measure, garment) and given(body, measure) is some(length) {
      10 * (Int(chart(garment.maker, measure)[Int(size)]) - allowed(leeway, measure))
        <= length
        <= 10 * Int(chart(garment.maker, measure)[Int(size) + 1])
    }
  }
}

pub spec fn matters(measure: Measure, garment: Garment) -> Bool {
  match measure {
    :chest => garment.style.kind is not (:skirts | :pants | :shorts)
    :waist => true
    :hips => garment.style.kind is :skirts | :pants | :shorts | :dresses | :coats | :overalls
  }
}

pub spec fn given(body: Body, measure: Measure) -> Millimeters? {
  if measure == :chest { body.chest } else if measure == :waist { body.waist } else { body.hips }
}

// The room at one place, in centimeters.
pub spec fn allowed(leeway: Leeway, measure: Measure) -> Int {
  room = if measure == :chest {
    leeway.chest
  } else if measure == :waist {
    leeway.waist
  } else {
    leeway.hips
  }

  if room == :six { 6 } else if room == :twelve { 12 } else { 18 }
}
