// The shopper's measurements. They're saved in this browser, and never go into a link.
import json { Json }
import storage
import widgets/toasts
import ../rules/entries { Entries }
import ../rules/sizing { Body, Measure }
import ../rules/units { Unit }

data Saved { body: Body = Body {}, unit: Unit = :centimeters }
Saved is Json

var typed = Map<Measure, Text>()

live saved = storage.slot("measurements", Saved {}, on.outside_change: @typed.clear())

pub live body = @saved.value.body
pub live unit = @saved.value.unit

live current = Entries { body: @body, unit: @unit, typed: @typed }
pub live unreadable = Measure.all.filter(measure => @current.is_ignored(measure))

pub fn entry(measure: Measure) -> Text { @current.text(measure) }

pub fn enter(measure: Measure, text: Str) {
  length = @unit.read(text)
  @typed[measure] = text
  @saved.change(it => it.body.set(measure, length))
}

pub fn replace_all(new_body: Body) {
  @typed.clear()
  @saved.change(it => it.body = new_body)
}

pub action forget() {
  overlap if running

  forgotten = copy @body
  replace_all(Body {})
  if forgotten == Body {} { return }
  if await toasts.show_with_button("Forgot your measurements.", "Undo") { replace_all(forgotten) }
}

pub fn switch_to(new_unit: Unit) {
  switched = @current.switched_to(new_unit)
  @typed = switched.typed
  @saved.set(Saved { body: switched.body, unit: switched.unit })
}
