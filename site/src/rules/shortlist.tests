fn sku(garment_id: Int) -> Sku { Sku { garment_id, color: :red, size: :m } }

test "undoing a removal keeps what was done in between" {
  var list = Shortlist()
  for id in [1, 2, 3, 4] { list.insert(9, sku(id)) }
  before = copy list
  list.remove([sku(1), sku(4)])
  list.remove([sku(2)])
  for id in [4, 5] { list.insert(9, sku(id)) }
  list.restore([sku(1), sku(4)], before)
  expect list.skus.map(it => it.garment_id) == [1, 3, 4, 5]
}

test "a favorite goes back to its place, though one ahead of it has gone since" {
  var list = Shortlist()
  for id in [1, 2, 3] { list.insert(9, sku(id)) }
  before = copy list
  list.remove([sku(2)])
  list.remove([sku(1)])
  list.restore([sku(2)], before)
  expect list.skus.map(it => it.garment_id) == [2, 3]
}
