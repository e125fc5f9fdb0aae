import widgets/tooltips
import ./art/textiles { Textiles }
import ./views/facet_panel { FacetPanel }
import ./views/rack { Rack }

view Page() {
  <div class="page">
    <main>
      <h1>"Clothes in Your Size"</h1>
      <div class="shop">
        <aside aria-label="Filters"><FacetPanel/></aside>
        <Rack/>
      </div>
    </main>
    <footer class="muted">
      "The garments, makers and prices are all made up, and nothing is for sale."
    </footer>
  </div>
  <Textiles/>
  <tooltips.Tooltips/>
}
