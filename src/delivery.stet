// What one portal has been sent about one listing, and what it has said in return. This decides
// whether the listing is in that portal's next export.
part acknowledgment, old_delivery

import json { Json }
import server/store

// Each portal's exports are numbered in the order that they're staged.
pub type ExportNumber = Int where it >= 1

// What a portal is to show. An advert is known by the hash of its headings and cells.
pub type Content = advert([u8; 32]) | nothing

pub type Action = add | change | withdraw
pub type Outcome = accepted | rejected | not_found | already_listed

// What one of a portal's responses says about a listing, with what the export had asked of it.
pub data Answer { number: ExportNumber, action: Action, outcome: Outcome, message: Text = "" }

// An answer that didn't deliver its row. Inspection calls any of these a `rejection`.
pub data Refusal is Json { number: ExportNumber, result: Outcome, message: Text }

// An answer is kept as the number of the export that it's about, and the highest number wins. So it
// doesn't matter in which order different exports are answered.
//
// An acknowledgment is kept in two shapes, one after the other. While its export can be answered, a
// refusal may undo it, and the one before it then counts again. So until then it's in a list. After
// that it's final, and `after_forgetting` keeps only the highest. `last_accepted`, `last_listed`
// and `last_unlisted` read both shapes.
pub type Delivery {
  pub readonly content: Content,     // the last that was sent
  pub readonly since: ExportNumber,  // the first export to send it, with nothing else sent after
  pub readonly last_sent: ExportNumber,

  // The answers that are final, or 0 for none. A refusal that says whether the portal has an advert
  // is final at once.
  accepted_in: Int = 0,  // The portal accepted an advert.
  listed_in: Int = 0,    // It did that, or answered `already_listed`.
  unlisted_in: Int = 0,  // It acknowledged a withdrawal, or answered an advert with `not_found`.

  last_refusal: Refusal? = none,

  // The acknowledgments that a refusal may still undo.
  acknowledged_adverts: List<Int> = [],
  acknowledged_withdrawals: List<Int> = [],

  // Whether it was ever sent anything but `content`. That may be none from before layout 6.
  pub readonly was_sent_other: Bool? = none,
}
  where since <= last_sent
    and accepted_in <= last_sent
    and listed_in <= last_sent
    and unlisted_in <= last_sent
    and acknowledged_adverts.all(number => number <= last_sent)
    and acknowledged_withdrawals.all(number => number <= last_sent)

pub Delivery is store.Row {
  last_refusal as "last_rejection"
  acknowledged_withdrawals as "removals"
  acknowledged_adverts as "acceptances"
}

fn highest(first: Int, others: [Int]) -> Int {
  claim result >= first and every other in others { result >= other }
  claim result == first or others.has(result)

  max(first, others.max() else first)
}

fn Delivery.last_accepted(self) -> Int { highest(@accepted_in, @acknowledged_adverts) }
fn Delivery.last_listed(self) -> Int { highest(@listed_in, @acknowledged_adverts) }
fn Delivery.last_unlisted(self) -> Int { highest(@unlisted_in, @acknowledged_withdrawals) }

// Whether the portal has confirmed the last content that it was sent, and not contradicted that.
pub fn Delivery.is_acknowledged(self) -> Bool {
  match @content {
    :advert(_) => @last_accepted() >= @since and @last_accepted() > @last_unlisted()
    :nothing => @last_unlisted() >= @since and @last_unlisted() > @last_listed()
  }
}

// Why the portal hasn't taken the last content that it was sent, if it has said.
pub fn Delivery.refusal(self) -> Refusal? {
  last = try @last_refusal
  if last.number >= @since and not @is_acknowledged() { last } else { none }
}

// Whether `wanted` is the last content that the portal was sent, and it has rejected that. Its
// other refusals only ask for a different action.
pub fn Delivery.is_rejected(self, wanted: Content) -> Bool {
  @content == wanted and @refusal()?.result == :rejected
}

// Returns the row that an export needs for the portal to show `wanted`, if any. `delivery` is none
// if the portal has never been sent this listing.
//
// This compares `wanted` with what was last sent, and not with what was last acknowledged. If a
// price goes down and back up, the portal may have taken the lower one without saying so yet.
pub fn action_due(delivery: Delivery?, wanted: Content) -> Action? {
  claim (result is none) == is_settled(delivery, wanted)
  claim if result is some(action) { (action is :withdraw) == (wanted is :nothing) }

  sent = delivery else return if wanted is :nothing { none } else { :add }
  if sent.content == wanted and sent.is_acknowledged() { return none }
  if wanted is :nothing { return :withdraw }
  if sent.last_listed() > sent.last_unlisted() { :change } else { :add }
}

pub spec fn is_settled(delivery: Delivery?, wanted: Content) -> Bool {
  match delivery {
    some(sent) => sent.content == wanted and sent.is_acknowledged()
    none => wanted is :nothing
  }
}

// Returns the delivery once export `number` has sent `content`.
pub fn after_sending(take delivery: Delivery?, content: Content, number: ExportNumber) -> Delivery {
  require delivery is not some(earlier) or earlier.last_sent < number
  claim result.content == content and result.last_sent == number
  claim match delivery {
    some(earlier) if earlier.content == content =>
      result.since == earlier.since and result.is_acknowledged() == earlier.is_acknowledged()
    else => result.since == number and not result.is_acknowledged()
  }

  sent = delivery
    else return Delivery { content, since: number, last_sent: number, was_sent_other: false }
  if sent.content == content { return Delivery { ..sent, last_sent: number } }
  Delivery { ..sent, content, since: number, last_sent: number, was_sent_other: true }
}

// Whether the answer says that its row took effect. Nothing is left to withdraw from a portal that
// doesn't have the listing.
pub fn Answer.is_success(self) -> Bool {
  @outcome is :accepted or (@outcome is :not_found and @action is :withdraw)
}

// Whether the export that this answers can have sent the listing such a row.
pub fn Delivery.can_take(self, answer: Answer) -> Bool {
  answer.number < @since
    or (answer.number <= @last_sent and (answer.action is :withdraw) == (@content is :nothing))
}

pub fn Delivery.record(edit self, answer: Answer) {
  require @can_take(answer)
  claim @content == old @content and @since == old @since and @last_sent == old @last_sent

  // A late response to an older export says nothing about a newer change.
  claim if answer.number < @since { @is_acknowledged() == (old self).is_acknowledged() }

  // Nor does a refusal ever deliver one.
  claim if @is_acknowledged() and not (old self).is_acknowledged() {
    answer.outcome is :accepted or (answer.outcome is :not_found and @content is :nothing)
  }

  // An acceptance of this content delivers it, unless the portal has answered as new an export.
  claim if answer.outcome is :accepted
      and answer.number >= @since
      and answer.number > max((old self).last_listed(), (old self).last_unlisted()) {
    @is_acknowledged()
  }

  number = answer.number
  if answer.is_success() {
    if answer.action is :withdraw {
      @acknowledged_withdrawals.push_unique(number)
    } else {
      @acknowledged_adverts.push_unique(number)
    }

    return
  }

  @undo_acknowledgment(number, answer.action)
  if answer.outcome is :already_listed { @listed_in = max(@listed_in, number) }
  if answer.outcome is :not_found { @unlisted_in = max(@unlisted_in, number) }
  if @last_refusal is not some(last) or last.number <= number {
    @last_refusal = Refusal { number, result: answer.outcome, message: answer.message }
  }
}

fn Delivery.undo_acknowledgment(edit self, number: Int, action: Action) {
  if action is :withdraw {
    @acknowledged_withdrawals.retain(other => other != number)
  } else {
    @acknowledged_adverts.retain(other => other != number)
  }

  @undo_final_acknowledgment(number, action)
}

// `record` as a function, which a claim can call.
pub fn after_answer(delivery: Delivery, answer: Answer) -> Delivery {
  require delivery.can_take(answer)

  var answered = copy delivery
  answered.record(answer)
  answered
}

// Returns the delivery once no export before `oldest` can be answered. Their acknowledgments are
// made final, so that the lists stay short.
pub fn after_forgetting(delivery: Delivery, oldest: Int) -> Delivery {
  claim result.last_accepted() == delivery.last_accepted()
  claim result.last_listed() == delivery.last_listed()
  claim result.last_unlisted() == delivery.last_unlisted()

  accepted = delivery.acknowledged_adverts.filter(number => number < oldest)
  withdrawn = delivery.acknowledged_withdrawals.filter(number => number < oldest)
  Delivery {
    ..delivery,
    accepted_in: highest(delivery.accepted_in, accepted),
    listed_in: highest(delivery.listed_in, accepted),
    unlisted_in: highest(delivery.unlisted_in, withdrawn),
    acknowledged_adverts: delivery.acknowledged_adverts.filter(number => number >= oldest),
    acknowledged_withdrawals: delivery.acknowledged_withdrawals.filter(number => number >= oldest),
  }
}
