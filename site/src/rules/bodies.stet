// A shopper's measurements, and which of them matter to a garment.
import ./garments { Kind }
import ./size_rule { given }

pub table Measure | label: Str {
  chest           | "Chest"
  waist           | "Waist"
  hips            | "Hips"
}

// The range is wider than any chart. It catches a number that's only half typed.
pub type Millimeters = Int where 500 <= it <= 2000

pub data Body { chest: Millimeters? = none, waist: Millimeters? = none, hips: Millimeters? = none }

// No measurement is given.
pub fn Body.is_empty(self) -> Bool { self == Body {} }

pub fn Body.get(self, measure: Measure) -> Millimeters? {
  match measure {
    :chest => @chest
    :waist => @waist
    :hips => @hips
  }
}

pub fn Body.set(edit self, measure: Measure, length: Millimeters?) {
  claim every other: Measure {
    given(self, other) == if other == measure { length } else { given(old self, other) }
  }

  match measure {
    :chest => @chest = length
    :waist => @waist = length
    :hips => @hips = length
  }
}

// The part of the body that a garment covers, which decides the measurements that matter.
pub table Cut | label: Str {
  top         | "Tops"
  bottom      | "Bottoms"
  full        | "Full length"
}

pub table cut_of(kind: Kind) -> Cut {
  :tees or :shirts or :knitwear or :sweatshirts or :jackets => :top
  :skirts or :pants or :shorts                              => :bottom
  :coats or :dresses or :overalls                           => :full
}

pub table depends_on(cut: Cut, measure: Measure) -> Bool {
  :top    | :hips  => false
  :bottom | :chest => false
  _       | _      => true
}
