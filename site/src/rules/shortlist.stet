// A shopper's favorites. Each is one variant, so it keeps its color, size and price whatever the
// filters do later.
import ./products { Sku }

pub type Shortlist { pub readonly skus: List<Sku> }
  claim every later in 0..@skus.size {
    every earlier in 0..later { @skus[earlier] != @skus[later] }
  }

pub fn Shortlist.new() -> Shortlist { Shortlist { skus: [] } }

// Puts a favorite at `position`, or at the end if the list is shorter than that.
pub fn Shortlist.insert(edit self, position: Size, sku: Sku) {
  claim every other: Sku { @skus.has(other) == (other == sku or (old @skus).has(other)) }

  if not @skus.has(sku) { @skus.insert(min(position, @skus.size), sku) }
}

pub fn Shortlist.remove(edit self, unwanted: [Sku]) {
  claim @skus == (old @skus).filter(sku => not unwanted.has(sku))

  @skus.retain(sku => not unwanted.has(sku))
}

// Undoes a removal from the list `before`, and keeps any changes that have been made since.
pub fn Shortlist.restore(edit self, removed: [Sku], before: Shortlist) {
  for position, sku in before.skus {
    if removed.has(sku) { @insert(position, sku) }
  }
}

// It's saved as a list of codes.
pub Shortlist is StandIn {
  fn stand_in(self) -> List<Text> { @skus.map(sku => sku.code()) }

  fn from_stand_in(take codes: List<Text>) -> Shortlist? {
    var list = Shortlist()
    for position, code in codes {
      if Sku.from_code(code) is some(sku) { list.insert(position, sku) }
    }

    list
  }
}
