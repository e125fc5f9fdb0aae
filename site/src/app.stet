import ./art/drawing { Drawing }
import ./art/textiles { Textiles }
import ./rules/catalog
import ./rules/garments { Style }

live all_garments = catalog.make()

view Page() {
  <Textiles/>
  <main style.display="grid" style.grid-template-columns="repeat(6, 1fr)">
    for style in Style.all {
      garment = @all_garments.first_where(it => it.style == style) else continue
      <Drawing garment={garment} color={garment.variants[0].color}/>
    }
  </main>
}
