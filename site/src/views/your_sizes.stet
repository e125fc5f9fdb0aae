// The table of the sizes that the shopper's measurements come to at each maker.
import fields
import extra/data_table
import widgets/menus
import ../rules/bodies { Cut }
import ../rules/fit_notes
import ../rules/fittings { Fitting }
import ../rules/garments { Maker }
import ../state/measurements

data CutRow { cut: Cut }
CutRow is fields.Fields

pub view YourSizes() {
  live columns = [data_table.column("cut", "Your size in", sortable: false)]
    + Maker.all.map(maker => data_table.column(maker.name, maker.label, has_data: false))
  live table = data_table.table(Cut.all.map(cut => CutRow { cut }), row => row.cut.name, @columns)

  <div class="your-sizes" class.unmeasured={measurements.body.is_empty()}>
    <data_table.Table
      table={@table}
      label="Your size at each maker"
      cards={false}
      class="quiet-table"
    >
      view cell(row, field) {
        if Maker.from_name(field) is some(maker) {
          fitting = Fitting {
            body: measurements.body,
            leeway: measurements.leeway,
            maker,
            cut: row.cut,
          }
          <BestSize fitting={fitting}/>
        } else {
          {row.cut.label}
        }
      }
    </data_table.Table>
  </div>
}

view BestSize(fitting: Fitting) {
  if not fitting.is_measured() {
    <span class="best unknown">"?"</span>
  } else if fit_notes.why_no_size(fitting, measurements.unit) is some(reason) {
    // A finger can't rest on a tooltip, so a press gives the reason too.
    <menus.Popover
      class="best unknown plain"
      aria-label="None in {fitting.cut.label} at {fitting.maker.label}"
      data-tip={reason}
      popup_label={reason}
      popup_class="why-none"
    >
      view label() { "None" }
      {reason}
    </menus.Popover>
  } else {
    <strong class="best">{fitting.sizes().map(size => size.label).join(", ")}</strong>
  }
}
