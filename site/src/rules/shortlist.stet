// A shopper's favorites. Each is one variant, so it keeps its color, size and price whatever the
// filters do later.
import ./products { Sku }

pub type Shortlist { pub readonly skus: List<Sku> }
  claim every later in 0..@skus.size {
    every earlier in 0..later { @skus[earlier] != @skus[later] }
  }

pub fn Shortlist.new() -> Shortlist { Shortlist { skus: [] } }

// Puts a favorite at `position`, or at the end if the list is shorter than that.
pub fn Shortlist.insert(edit self, position: Size, sku: Sku) {
  claim every other: Sku { @skus.has(other) == (other == sku or (old @skus).has(other)) }
  spec at = min(position, (old @skus).size)
  claim if (old @skus).has(sku) {
    @skus == old @skus
  } else {
    @skus == (old @skus)[..at] + [sku] + (old @skus)[at..]
  }

  if not @skus.has(sku) { @skus.insert(min(position, @skus.size), sku) }
}

pub fn Shortlist.remove(edit self, unwanted: [Sku]) {
  claim @skus == (old @skus).filter(sku => not unwanted.has(sku))

  @skus.retain(sku => not unwanted.has(sku))
}

// Undoes a removal from the list `before`, and keeps any changes that have been made since. Each
// favorite goes back behind the nearest one that was ahead of it and is still here.
pub fn Shortlist.restore(edit self, removed: [Sku], before: Shortlist) {
  spec kept = old @skus
  claim every sku: Sku {
    @skus.has(sku) == (kept.has(sku) or (removed.has(sku) and before.skus.has(sku)))
  }

  claim @skus.filter(sku => kept.has(sku)) == kept

  // If nothing has been added since, they're all in their first order.
  spec has_only_shrunk = kept == before.skus.filter(sku => kept.has(sku))
  claim if has_only_shrunk {
    @skus == before.skus.filter(sku => kept.has(sku) or removed.has(sku))
  }

  var position = 0
  for done, sku in before.skus {
    invariant every other: Sku {
      @skus.has(other)
        == (kept.has(other) or (removed.has(other) and before.skus[..done].has(other)))
    }

    // Up to `position` the list has been restored, and the rest is as it was found.
    invariant if has_only_shrunk {
      @skus[..position] == before.skus[..done].filter(it => kept.has(it) or removed.has(it))
        and @skus[position..] == before.skus[done..].filter(it => kept.has(it))
    }

    if removed.has(sku) { @insert(position, sku) }
    if @skus.find(sku) is some(at) { position = at + 1 }
  }
}

// This list, with each favorite that has gone since `earlier` back in its place.
pub fn Shortlist.with_all_of(self, earlier: Shortlist) -> Shortlist {
  claim every sku: Sku {
    result.skus.has(sku) == (@skus.has(sku) or earlier.skus.has(sku))
  }

  claim result.skus.filter(sku => @skus.has(sku)) == @skus
  claim if @skus == earlier.skus.filter(sku => @skus.has(sku)) { result.skus == earlier.skus }

  var all = copy self
  all.restore(earlier.skus, earlier)
  all
}

// It's saved as a list of codes.
pub Shortlist is StandIn {
  fn stand_in(self) -> List<Text> { @skus.map(sku => sku.code()) }

  fn from_stand_in(take codes: List<Text>) -> Shortlist? {
    var list = Shortlist()
    for position, code in codes {
      if Sku.from_code(code) is some(sku) { list.insert(position, sku) }
    }

    list
  }
}
