const dear: Content = :advert([1; 32])
const cheap: Content = :advert([2; 32])

// The delivery after exports 1, 2 and so on have sent these, with no answers.
fn sent(contents: [Content]) -> Delivery {
  var delivery: Delivery? = none
  for at, content in contents { delivery = after_sending(delivery, content, at + 1) }
  delivery else panic("something was sent")
}

fn Delivery.answered(self, number: Int, action: Action, outcome: Outcome) -> Delivery {
  var delivery = copy self
  delivery.record(Answer { number, action, outcome })
  delivery
}

test "an advert is added until it's accepted, and changed after that" {
  expect action_due(none, dear) == :add and action_due(sent([dear]), dear) == :add
  expect action_due(sent([dear]).answered(1, :add, :rejected), dear) == :add

  listed = sent([dear]).answered(1, :add, :accepted)
  expect action_due(listed, dear) is none and action_due(listed, cheap) == :change
}

test "a late acceptance delivers the same content, but not newer content" {
  expect action_due(sent([dear, dear]).answered(1, :add, :accepted), dear) is none
  expect action_due(sent([dear, cheap]).answered(1, :add, :accepted), cheap) == :change
}

test "going back to an earlier price is a new change" {
  expect action_due(sent([dear, cheap]).answered(1, :add, :accepted), dear) == :change
  expect action_due(sent([dear, cheap, dear]).answered(1, :add, :accepted), dear) == :change
}

test "a withdrawal is due wherever an advert was sent, until it's acknowledged" {
  expect action_due(none, :nothing) is none and action_due(sent([dear]), :nothing) == :withdraw

  withdrawn = sent([dear, :nothing])
  expect action_due(withdrawn.answered(1, :add, each(Outcome.all)), :nothing) == :withdraw
  expect action_due(withdrawn.answered(2, :withdraw, :rejected), :nothing) == :withdraw
  expect action_due(withdrawn.answered(2, :withdraw, :accepted), :nothing) is none
  expect action_due(withdrawn.answered(2, :withdraw, :not_found), :nothing) is none
}

test "the answer to a first sale's withdrawal doesn't settle a second sale" {
  sold_twice = sent([dear, :nothing, dear, :nothing])
  expect action_due(sold_twice.answered(2, :withdraw, :accepted), :nothing) == :withdraw
}

test "a portal can say whether it needs an addition or a change" {
  expect action_due(sent([dear, dear]).answered(2, :add, :already_listed), dear) == :change

  lost = sent([dear, cheap]).answered(1, :add, :accepted).answered(2, :change, :not_found)
  expect action_due(lost, cheap) == :add
}

test "a rejection is shown until its content is delivered or replaced" {
  rejected = sent([dear, dear]).answered(1, :add, :rejected)
  expect rejected.refusal()?.number == 1
  expect rejected.answered(2, :add, :accepted).refusal() is none
  expect after_sending(rejected, cheap, 3).refusal() is none
}

type Advert = dear | cheap | withdrawn
type Adverts = List<Advert> where 1 <= it.size <= 5

fn Advert.content(self) -> Content {
  match self {
    :dear => dear
    :cheap => cheap
    :withdrawn => :nothing
  }
}

// The claim in src/acknowledgment.stet says whether a row is due. This also covers its action.
test "an acknowledgment that its export goes on to refuse might as well never have come" (
  adverts: Adverts,
  drawn: List<(u8, Outcome)>,
) {
  answers = drawn.map(((pick, outcome)) => {
    at = Int(pick) % adverts.size
    Answer {
      number: at + 1,
      action: if adverts[at] is :withdrawn { :withdraw } else { :add },
      outcome,
    }
  })

  var actual = sent(adverts.map(advert => advert.content())), expected = copy actual
  for at, answer in answers {
    actual.record(answer)
    is_refused =
      answers[at..].any(later => later.number == answer.number and not later.is_success())
    if not (answer.is_success() and is_refused) { expected.record(answer) }
  }

  expect actual.refusal() == expected.refusal()
  for advert in Advert.all {
    expect action_due(actual, advert.content()) == action_due(expected, advert.content())
  }
}

test "an acknowledgment is only kept apart while its export can be answered" {
  var delivery = sent(List.filled(300, dear))
  for number in 1..=300 {
    delivery = after_forgetting(delivery.answered(number, :add, :accepted), number - 99)
  }

  expect delivery.acknowledged_adverts.size == 100
  for number in 201..=300 { delivery = delivery.answered(number, :add, :rejected) }
  expect delivery.is_acknowledged() and action_due(delivery, cheap) == :change
}

// The delivery without what layout 6 began to note of its rows.
pub fn as_in_layout_5(delivery: Delivery) -> Delivery {
  Delivery { ..delivery, was_sent_other: none }
}
