// The favorites, which are saved in this browser.
import json { Json }
import storage
import widgets/toasts
import ../rules/products { Product, Sku }
import ../rules/shortlist { Shortlist }
import ./shop

data Saved { list: Shortlist = Shortlist() }
Saved is Json

live saved = storage.slot("favorites", Saved {})

// The favorites in the order that they were added, with those that have gone, so that Undo knows
// each one's place.
var history = Shortlist()

pub live skus = @saved.value.list.skus
pub live all = @skus.filter_map(sku => products.look_up(shop.garments, sku))

pub fn has(product: Product) -> Bool { @skus.has(product.sku()) }

pub fn toggle(product: Product) {
  sku = product.sku()
  if has(product) {
    @saved.change(it => it.list.remove([sku]))
  } else {
    @saved.change(it => it.list.insert(it.list.skus.size, sku))
    @history.remove([sku])
    update_history()
  }
}

pub fn remove(product: Product) {
  remove_with_undo([product.sku()], "Removed {product.title()}.")
}

pub fn remove_all() { remove_with_undo(copy @skus, "Emptied the tray.") }

action remove_with_undo(skus: List<Sku>, message: Text) {
  overlap if running

  update_history()
  @saved.change(it => it.list.remove(skus))
  if await toasts.show_with_button(message, "Undo") {
    before = copy @history
    @saved.change(it => it.list.restore(skus, before))
  }
}

fn update_history() { @history = @saved.value.list.with_all_of(@history) }
