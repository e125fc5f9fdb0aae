// The shopper's measurements. They're saved in this browser, and never go into a link.
import json { Json }
import storage
import ../rules/sizing { Body, Measure }
import ../rules/units { Unit }

data Saved { body: Body = Body {}, unit: Unit = :centimeters }
Saved is Json

// What's been typed stays in its field as it is, even while it isn't a measurement.
var typed = Map<Measure, Text>()

live saved = storage.slot("measurements", Saved {}, on.outside_change: @typed.clear())

pub live body = @saved.value.body
pub live unit = @saved.value.unit

pub live unreadable =
  Measure.all.filter(measure => @body.get(measure) is none and not entry(measure).is_blank())

pub fn entry(measure: Measure) -> Text {
  if @typed.get(measure) is some(text) { return text }
  if @body.get(measure) is some(length) { @unit.write(length) } else { "" }
}

pub fn enter(measure: Measure, text: Str) {
  length = @unit.read(text)
  @typed[measure] = text
  @saved.change(it => it.body.set(measure, length))
}

pub fn replace_all(new_body: Body) {
  @typed.clear()
  @saved.change(it => it.body = new_body)
}

// Measurements are converted. An entry that made no sense is read again, since it was likely meant
// in the new unit all along.
pub fn switch_to(new_unit: Unit) {
  retries = @unreadable.map(measure => (measure, entry(measure)))
  @typed.clear()
  @saved.change(it => it.unit = new_unit)
  for (measure, text) in retries { enter(measure, text) }
}
