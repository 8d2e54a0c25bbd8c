// How a control was pressed. A later click is the second of a double click, or any after that.
pub type Press = by_key | first_click | later_click

// A browser sends a click for a key too, but with a count of zero.
pub fn Press.of(event: PointerEvent) -> Press {
  match event.click_count {
    0 => :by_key
    1 => :first_click
    else => :later_click
  }
}
