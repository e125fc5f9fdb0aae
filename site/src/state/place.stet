// Where the shopper is. The browser's address is the only copy of this.
import router
import ../rules/address { Address }
import ../rules/products { Sku }

pub live here = address.parse(router.url)

// Back undoes the move, and the page doesn't scroll.
pub fn go(to: Address) { router.step(link(to)) }

pub fn open_details(sku: Sku) { go(Address { ..@here, item: sku }) }

// This isn't a step of its own, so that one press of Back still closes the dialog.
pub fn switch_details(sku: Sku) { router.replace(link(Address { ..@here, item: sku })) }

pub fn close_details() { router.return_to(link(Address { ..@here, item: none })) }

pub fn open_comparison() { go(Address { ..@here, is_comparing: true }) }

pub fn close_comparison() {
  router.return_to(link(Address { ..@here, is_comparing: false }))
}

fn link(to: Address) -> Href { to.link_from(router.url) }
