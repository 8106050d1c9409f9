test "a refusal undoes an acknowledgment from before layout 6" {
  added = Delivery { ..sent([dear]), accepted_in: 1, listed_in: 1 }
  expect action_due(added.answered(1, :add, :rejected), dear) == :add
  expect action_due(added.answered(1, :add, :already_listed), dear) == :change

  changed = Delivery { ..sent([dear, cheap]), accepted_in: 2, listed_in: 2 }
  expect action_due(changed.answered(2, :change, :rejected), cheap) == :change
  expect action_due(changed.answered(2, :change, :not_found), cheap) == :add
  expect changed.answered(1, :add, each(Outcome.all)).is_acknowledged()

  withdrawn = Delivery {
    ..sent([dear, :nothing, :nothing]),
    accepted_in: 1,
    listed_in: 1,
    unlisted_in: 2,
  }

  expect action_due(withdrawn.answered(2, :withdraw, :rejected), :nothing) == :withdraw
  expect withdrawn
    .answered(3, :withdraw, :accepted)
    .answered(3, :withdraw, :rejected)
    .is_acknowledged()
}
