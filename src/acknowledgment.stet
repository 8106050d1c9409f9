// Proves when a listing is left out of an export, in terms of the rows that a portal was sent and
// what it answered. A slip in `since` or `is_acknowledged` would break this proof. Nothing calls
// it.
part of delivery

// An export is downloaded that has this content for the listing, a response has a row about it, or
// the exports before some number are forgotten.
pub type Event =
  | download(ExportNumber, Content)
  | upload(ExportNumber, Outcome)
  | forget(ExportNumber)

// All that has passed between the agency and one portal about one listing, by export.
data Exchange {
  sent: Map<Int, SentRow> = Map(),
  confirmed: Set<Int> = Set(),     // The portal last said that it shows what the row asked.
  contradicted: Set<Int> = Set(),  // It said that it has no advert when it should, or the reverse.
  rejected: Set<Int> = Set(),      // It gave the result `rejected`.
  oldest: ExportNumber = 1,        // No export before this can still be answered.
}

data SentRow { action: Action, content: Content }

// Whether the portal confirmed an export that sent `wanted`, and no export from that one on has
// sent anything else or been contradicted.
spec fn Exchange.has_delivered(self, wanted: Content) -> Bool {
  any confirmed: Int {
    @confirmed.has(confirmed) and @stands_from(confirmed, wanted)
  }
}

// Whether the portal rejected an export that sent `wanted`, and none since has sent anything else.
spec fn Exchange.has_rejected(self, wanted: Content) -> Bool {
  any rejected: Int {
    @rejected.has(rejected) and @sent.has(rejected) and every number, row in @sent {
      if number >= rejected { row.content == wanted }
    }
  }
}

spec fn Exchange.has_sent_other(self, content: Content) -> Bool {
  any _, row in @sent { row.content != content }
}

spec fn Exchange.stands_from(self, first: Int, wanted: Content) -> Bool {
  every number, row in @sent {
    if number >= first { row.content == wanted and not @contradicted.has(number) }
  }
}

// Whatever is downloaded, and however late or often it's answered, no row is due for the
// listing exactly if that content is delivered, or there's nothing to show and nothing was ever
// sent. A row that's due can only be parked if the portal has rejected it as it stands. An export
// that parks it is no event here, since that leaves its delivery as it was. The delivery also
// knows whether the portal was ever sent anything else.
pub fn is_left_out_once_delivered(events: [Event], wanted: Content) -> ProofOnly<Bool> {
  claim result

  var exchange = Exchange {}, delivery: Delivery? = none
  for event in events {
    invariant sums_up(delivery, exchange)
    invariant if delivery?.last_refusal is some(last) and last.result is :rejected {
      exchange.rejected.has(last.number) and exchange.sent.has(last.number)
    }

    match event {
      :download(number, content) => {
        if exchange.sent.any((earlier, _) => earlier >= number) { continue }  // It's superseded.
        action = action_due(delivery, content) else continue
        exchange.sent[number] = SentRow { action, content }
        delivery = after_sending(delivery, content, number)
      }
      :upload(number, outcome) => {
        if number < exchange.oldest { continue }
        action = exchange.sent.get(number)?.action else continue  // The response is refused.
        earlier = delivery else panic("a row was sent")
        answered = note_answer(earlier, edit exchange, Answer { number, action, outcome })
        delivery = note_oldest(answered, exchange)
      }
      :forget(number) => exchange.oldest = max(exchange.oldest, number)
    }
  }

  proof_only(
    (action_due(delivery, wanted) is none)
        == (exchange.has_delivered(wanted) or (exchange.sent.is_empty() and wanted is :nothing))
      and (delivery?.is_rejected(wanted) != true or exchange.has_rejected(wanted))
      and (delivery is not some(last)
        or last.was_sent_other == exchange.has_sent_other(last.content))
  )
}

// These two take the steps that src/response.stet does, and keep their proofs apart.
fn note_answer(delivery: Delivery, edit exchange: Exchange, answer: Answer) -> Delivery {
  proved require sums_up(delivery, exchange) and answer.number >= exchange.oldest
  proved require exchange.sent.get(answer.number)?.action == answer.action
  claim sums_up(result, exchange)

  exchange.note(answer.number, answer.action, answer.outcome)
  after_answer(delivery, answer)
}

fn note_oldest(delivery: Delivery, exchange: Exchange) -> Delivery {
  proved require sums_up(delivery, exchange)
  claim sums_up(result, exchange)

  after_forgetting(delivery, exchange.oldest)
}

fn Exchange.note(edit self, number: Int, action: Action, outcome: Outcome) {
  _ = @confirmed.swap_remove(number)
  match (outcome, action) {
    (:accepted, _) | (:not_found, :withdraw) => _ = @confirmed.add(number)
    (:not_found, _) | (:already_listed, :withdraw) => _ = @contradicted.add(number)
    (:rejected, _) => _ = @rejected.add(number)
    (:already_listed, _) => {}
  }
}

// How a delivery's numbers stand for the whole exchange.
spec fn sums_up(record: Delivery?, exchange: Exchange) -> Bool {
  delivery = record
    else return exchange.sent.is_empty()
      and exchange.confirmed.is_empty()
      and exchange.contradicted.is_empty()
  sums_up_rows(delivery, exchange) and sums_up_answers(delivery, exchange)
}

spec fn sums_up_rows(delivery: Delivery, exchange: Exchange) -> Bool {
  exchange.sent.get(delivery.last_sent)?.content == delivery.content
    and delivery.was_sent_other == exchange.has_sent_other(delivery.content)
    and every number, row in exchange.sent {
      1 <= number <= delivery.last_sent
        and (row.action is :withdraw) == (row.content is :nothing)
        and if number >= delivery.since {
          row.content == delivery.content
        } else {
          any other: Int {
            other >= number
              and other < delivery.since
              and exchange.sent.get(other) is some(replaced)
              and replaced.content != delivery.content
          }
        }
    }
}

// `already_listed` for an advert raises `listed_in` too, so that needn't be a confirmed export.
spec fn sums_up_answers(delivery: Delivery, exchange: Exchange) -> Bool {
  (confirmed, contradicted) = (exchange.confirmed, exchange.contradicted)
  (accepted_in, listed_in, unlisted_in) =
    (delivery.accepted_in, delivery.listed_in, delivery.unlisted_in)
  (every number in confirmed {
    exchange.sent.get(number) is some(row)
      and if row.content is :nothing {
        delivery.acknowledged_withdrawals.has(number)
          or (number <= unlisted_in and number < exchange.oldest)
      } else {
        delivery.acknowledged_adverts.has(number) or number <= accepted_in
      }
  })
    and (every number in delivery.acknowledged_adverts {
      confirmed.has(number)
        and exchange.sent.get(number) is some(row)
        and row.content is not :nothing
    })
    and (every number in delivery.acknowledged_withdrawals {
      confirmed.has(number) and exchange.sent.get(number)?.content == :nothing
    })
    and accepted_in < exchange.oldest
    and (every number in contradicted {
      exchange.sent.get(number) is some(row)
        and number <= if row.content is :nothing { listed_in } else { unlisted_in }
    })
    and (accepted_in == 0
      or exchange.sent.get(accepted_in) is some(row)
        and row.content is not :nothing
        and confirmed.has(accepted_in))
    and (listed_in == 0
      or exchange.sent.get(listed_in) is some(row)
        and (row.content is not :nothing or contradicted.has(listed_in)))
    and (unlisted_in == 0
      or exchange.sent.get(unlisted_in) is some(row)
        and if row.content is :nothing {
          confirmed.has(unlisted_in) and unlisted_in < exchange.oldest
        } else {
          contradicted.has(unlisted_in)
        })
}
