// On a phone there's no room for the facets beside the rack, so they're behind a button.
import icons { Icon }
import widgets/dialog
import ../state/shop
import ./facet_panel { FacetPanel }

pub view FilterDrawer() {
  var is_open = false

  <button class="opener" aria-label="Filters" on.click={@is_open = true}>
    <Icon name={icons.sliders_horizontal}/>
    "Filters"
    if not shop.wanted.ticks.is_empty() {
      <span class="badge primary">"{shop.wanted.ticks.size}"</span>
    }
  </button>
  if @is_open {
    <dialog.Sheet
      class="drawer"
      side={:left}
      aria-label="Choose filters"
      on.close={@is_open = false}
    >
      <div class="scrolling"><FacetPanel/></div>
      <button class="primary done" on.click={@is_open = false}>
        "Show {shop.listings.size.with_noun("garment", "garments")}"
      </button>
    </dialog.Sheet>
  }
}
