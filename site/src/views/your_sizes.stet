// The table of the sizes that the shopper's measurements come to at each maker.
import widgets/menus
import ../rules/bodies { Cut }
import ../rules/fit_notes
import ../rules/fittings { Fitting }
import ../rules/garments { Maker }
import ../state/measurements
import ./cross_table { CrossTable }

pub view YourSizes() {
  <div class="your-sizes" class.unmeasured={measurements.body.is_empty()}>
    <CrossTable
      label="Your size at each maker"
      corner="Your size in"
      rows={Cut.all}
      row_id={cut => cut.name}
      columns={Maker.all}
      column_id={maker => maker.name}
      column_label={maker => maker.label}
      class="quiet-table"
    >
      view heading(cut) { {cut.label} }
      view cell(cut, maker) {
        fitting = Fitting { body: measurements.body, leeway: measurements.leeway, maker, cut }
        <BestSize fitting={fitting}/>
      }
    </CrossTable>
  </div>
}

view BestSize(fitting: Fitting) {
  if not fitting.is_measured() {
    <span class="best unknown">"?"</span>
  } else if fit_notes.why_no_size(fitting, measurements.unit) is some(reason) {
    // A finger can't rest on a tooltip, so a press gives the reason too.
    <menus.Popover
      class="best unknown plain"
      aria-label="None in {fitting.cut.label} at {fitting.maker.label}"
      data-tip={reason}
      popup_label={reason}
      popup_class="why-none"
    >
      view label() { "None" }
      {reason}
    </menus.Popover>
  } else {
    <strong class="best">{fitting.sizes().map(size => size.label).join(", ")}</strong>
  }
}
