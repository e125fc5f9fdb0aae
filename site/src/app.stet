import site
import widgets/toasts
import widgets/tooltips
import ./art/textiles { Textiles }
import ./state/favorites
import ./state/place
import ./state/shop
import ./views/comparison { Comparison }
import ./views/details { Details }
import ./views/facet_panel { FacetPanel }
import ./views/fitting_room { FittingRoom }
import ./views/rack { Rack }
import ./views/tray { Tray }

// This lets the site be served from any folder.
const config = site.Config { base: "./" }

view Page() {
  <div class="page">
    <main>
      <div class="welcome">
        <hgroup>
          <h1>"Clothes in " <em>"Your Size"</em></h1>
          <p>"Tick blue and medium, and you'll only see what's in stock in a blue medium."</p>
        </hgroup>
        <FittingRoom/>
      </div>
      <div class="shop">
        <aside aria-label="Filters"><FacetPanel/></aside>
        <Rack/>
      </div>
    </main>
    <footer class="muted">
      "The garments, makers and prices are all made up, and nothing is for sale."
    </footer>
  </div>
  if not favorites.all.is_empty() { <Tray/> }
  if place.here.is_comparing { <Comparison/> }
  if shop.opened is some(product) { <Details product={product}/> }
  <Textiles/>
  <toasts.ToastList/>
  <tooltips.Tooltips/>
}
