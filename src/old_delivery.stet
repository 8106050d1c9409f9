// The allowances for old data that need a delivery's private fields. src/old_data.stet has the
// rest, and says what the layouts are.
part of delivery

// Before layout 6, an acknowledgment was final at once, and those before it were lost. So undoing
// one leaves none, though a change was only sent to a portal that already had the listing.
fn Delivery.undo_final_acknowledgment(edit self, number: Int, action: Action) {
  if action is :withdraw {
    if @unlisted_in == number { @unlisted_in = 0 }
  } else if @accepted_in == number {
    @accepted_in = 0
    if action is :add and @listed_in == number { @listed_in = 0 }
  }
}

// Whether the portal has refused its row in this export or a later one. Before layout 4, that's all
// that was kept of its refusals.
pub fn Delivery.was_refused_since(self, number: Int) -> Bool {
  @last_refusal is some(last) and last.number >= number
}
