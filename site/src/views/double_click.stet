// Lets a control count a double click or tap as one press.

// Whether a click is the rest of a double click or tap. Stet drops that if another control has come
// under the pointer, but not if the same one is still there and would now do something else.
pub fn is_repeat(event: PointerEvent) -> Bool { event.click_count > 1 }
