// What one portal has been sent about one listing, and what it has said in return. This decides
// whether the listing is in that portal's next export.
part acknowledgment

import json { Json }
import server/store

// Each portal's exports are numbered in the order that they're staged.
pub type ExportNumber = Int where it >= 1

// What a portal is to show. An advert is known by the hash of its headings and cells.
pub type Content = advert([u8; 32]) | nothing

pub type Action = add | change | withdraw
pub type Outcome = accepted | rejected | not_found | already_listed

// What one of a portal's responses says about a listing, with what the export had asked of it.
pub data Answer { number: ExportNumber, action: Action, outcome: Outcome, message: Text = "" }

// An answer that didn't deliver its row.
pub data Rejection is Json { number: ExportNumber, result: Outcome, message: Text }

// An answer is kept as the number of the export that it's about, or 0 for none, and the highest
// number wins. So it doesn't matter in which order responses come, or how often.
pub type Delivery {
  pub readonly content: Content,     // the last that was sent
  pub readonly since: ExportNumber,  // the first export to send it, with nothing else sent after
  pub readonly last_sent: ExportNumber,
  accepted_in: Int = 0,  // The portal accepted an advert.
  listed_in: Int = 0,    // It had an advert, though perhaps not the one in that export.
  unlisted_in: Int = 0,  // It had none.
  last_rejection: Rejection? = none,
}
  where since <= last_sent
    and accepted_in <= last_sent
    and listed_in <= last_sent
    and unlisted_in <= last_sent

pub Delivery is store.Row

// Whether the portal has confirmed the last content that it was sent, and not contradicted that.
pub fn Delivery.is_acknowledged(self) -> Bool {
  match @content {
    :advert(_) => @accepted_in >= @since and @accepted_in > @unlisted_in
    :nothing => @unlisted_in >= @since and @unlisted_in > @listed_in
  }
}

// Why the portal hasn't taken the last content that it was sent, if it has said.
pub fn Delivery.rejection(self) -> Rejection? {
  last = try @last_rejection
  if last.number >= @since and not @is_acknowledged() { last } else { none }
}

// Whether `wanted` is the last content that the portal was sent, and it has rejected that. Its
// other refusals only ask for a different action.
pub fn Delivery.is_rejected(self, wanted: Content) -> Bool {
  @content == wanted and @rejection()?.result == :rejected
}

// Whether the portal has refused its row in this export or a later one.
pub fn Delivery.was_refused_since(self, number: Int) -> Bool {
  @last_rejection is some(last) and last.number >= number
}

// Returns the row that an export needs for the portal to show `wanted`, if any. `delivery` is none
// if the portal has never been sent this listing.
//
// This compares `wanted` with what was last sent, and not with what was last acknowledged. If a
// price goes down and back up, the portal may have taken the lower one without saying so yet.
pub fn action_due(delivery: Delivery?, wanted: Content) -> Action? {
  claim (result is none) == is_settled(delivery, wanted)
  claim if result is some(action) { (action is :withdraw) == (wanted is :nothing) }

  sent = delivery else return if wanted is :nothing { none } else { :add }
  if sent.content == wanted and sent.is_acknowledged() { return none }
  if wanted is :nothing { return :withdraw }
  if sent.listed_in > sent.unlisted_in { :change } else { :add }
}

pub spec fn is_settled(delivery: Delivery?, wanted: Content) -> Bool {
  match delivery {
    some(sent) => sent.content == wanted and sent.is_acknowledged()
    none => wanted is :nothing
  }
}

// Returns the delivery once export `number` has sent `content`.
pub fn after_sending(delivery: Delivery?, content: Content, number: ExportNumber) -> Delivery {
  require delivery is not some(earlier) or earlier.last_sent < number
  claim result.content == content and result.last_sent == number
  claim match delivery {
    some(earlier) if earlier.content == content =>
      result.since == earlier.since and result.is_acknowledged() == earlier.is_acknowledged()
    else => result.since == number and not result.is_acknowledged()
  }

  sent = delivery else return Delivery { content, since: number, last_sent: number }
  since = if sent.content == content { sent.since } else { number }
  Delivery { ..sent, content, since, last_sent: number }
}

// Whether the answer says that its row took effect. Nothing is left to withdraw from a portal that
// doesn't have the listing.
pub fn Answer.is_success(self) -> Bool {
  @outcome is :accepted or (@outcome is :not_found and @action is :withdraw)
}

pub fn Delivery.record(edit self, answer: Answer) {
  require answer.number <= @last_sent
  claim @content == old @content and @since == old @since and @last_sent == old @last_sent

  // A late response to an older export says nothing about a newer change.
  claim if answer.number < @since { @is_acknowledged() == (old self).is_acknowledged() }

  // Nor does a refusal ever deliver one.
  claim if @is_acknowledged() and not (old self).is_acknowledged() {
    answer.outcome is :accepted or (answer.outcome is :not_found and @content is :nothing)
  }

  // An acceptance of this content delivers it, unless the portal has answered as new an export.
  claim if answer.outcome is :accepted
      and (answer.action is :withdraw) == (@content is :nothing)
      and answer.number >= @since
      and answer.number > max(old @listed_in, old @unlisted_in) {
    @is_acknowledged()
  }

  number = answer.number
  match answer.outcome {
    :accepted if answer.action is :withdraw => @unlisted_in = max(@unlisted_in, number)
    :accepted => {
      @accepted_in = max(@accepted_in, number)
      @listed_in = max(@listed_in, number)
    }
    :already_listed => @listed_in = max(@listed_in, number)
    :not_found => @unlisted_in = max(@unlisted_in, number)
    :rejected => {}
  }

  is_newest = @last_rejection is not some(last) or last.number <= number
  if is_newest and not answer.is_success() {
    @last_rejection = Rejection { number, result: answer.outcome, message: answer.message }
  }
}

// `record` as a function, which a claim can call.
pub fn after_answer(delivery: Delivery, answer: Answer) -> Delivery {
  require answer.number <= delivery.last_sent

  var answered = copy delivery
  answered.record(answer)
  answered
}
