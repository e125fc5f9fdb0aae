// The favorites, which are saved in this browser.
import json { Json }
import storage
import widgets/toasts
import ../rules/products { Product, Sku }
import ../rules/shortlist { Shortlist }
import ./shop

data Saved { list: Shortlist = Shortlist() }
Saved is Json

live saved = storage.slot("favorites", Saved {})

pub live all = @saved.value.list.skus.filter_map(sku => products.look_up(shop.garments, sku))

pub fn has(product: Product) -> Bool { @saved.value.list.skus.has(product.sku()) }

pub fn toggle(product: Product) {
  sku = product.sku()
  if has(product) {
    @saved.change(it => it.list.remove([sku]))
  } else {
    @saved.change(it => it.list.insert(it.list.skus.size, sku))
  }
}

pub fn remove(product: Product) {
  remove_with_undo([product.sku()], "Removed {product.title()}.")
}

pub fn remove_all() {
  remove_with_undo(copy @saved.value.list.skus, "Emptied the tray.")
}

action remove_with_undo(skus: List<Sku>, message: Text) {
  overlap if running

  before = copy @saved.value.list
  @saved.change(it => it.list.remove(skus))
  if await toasts.show_with_button(message, "Undo") {
    @saved.change(it => it.list.restore(skus, before))
  }
}
