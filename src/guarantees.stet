// Follows one export from its draft to its file, to prove the rules of the whole. Nothing calls
// this. The routes make the same four calls, each on the data as it is by then.
import csv
import ./advert { fits, gives_fields, hides_street, is_screened }
import ./delivery { is_settled }
import ./dialect { ActionWords, is_same_word }
import ./download
import ./history { follows, is_downloaded, is_for_sale, is_hidden, is_valid }
import ./staging
import ./state { Entry, State }

pub data File { number: Int, words: ActionWords, table: List<List<Text>> }

// The states are the data at each of the four steps. Any changes at all may come between them.
pub fn run_export(
  drafted: State,
  edit saved: State,
  edit sent: State,
  filed: State,
  portal: Str,
  id: Str,
  now: Moment,
) -> File {
  claim if succeeds
      and is_valid(drafted)
      and follows(old saved, drafted)
      and follows(old sent, saved)
      and follows(filed, sent) {
    (every i in 1..result.table.size {
      is_bare_withdrawal(result.table[i], result.words)
        or may_go_out(result.table[i], drafted, filed, portal, result.number)
    })
      and was_screened_for_all(drafted, filed)
      and if not is_downloaded(old sent, portal, result.number) {
        withdraws_all_gone(result, old sent, filed, portal)
          and has_all_undelivered(result, drafted, old sent, filed, portal)
      }
  }

  // At its first download, each advert gives its listing as that is at that moment.
  claim if succeeds
      and is_valid(drafted)
      and follows(old saved, drafted)
      and follows(old sent, saved)
      and follows(filed, sent)
      and not is_downloaded(old sent, portal, result.number) {
    every i in 1..result.table.size {
      is_bare_withdrawal(result.table[i], result.words)
        or is_up_to_date(result.table[i], drafted, old sent, portal)
    }
  }

  // Its words are those that the portal had at staging.
  claim if succeeds {
    drafted.portals.row(portal)?.file_format().actions == result.words
  }

  draft = staging.draft(drafted, portal)
  _ = staging.save(edit saved, draft, id, now)
  download.mark_sent(edit sent, portal, draft.number, now)
  table = csv.rows(download.file(filed, portal, draft.number), draft.format.delimiter.separator)

  spec is_one_history = is_valid(drafted)
    and follows(old saved, drafted)
    and follows(old sent, saved)
    and follows(filed, sent)

  // The entries are still the draft's. So each advert in the file is too, and passed the screen.
  prove if is_one_history {
    every reference: Text {
      if filed.entries.row((portal, reference)) is some(entry) {
        draft.entries.get(reference) == entry
      }
    }
  }

  prove if is_one_history {
    every i in 1..table.size {
      is_bare_withdrawal(table[i], draft.format.actions)
        or (draft.entries.get(table[i][1]) is some(entry)
          and entry.translation is :advert(made)
          and table[i][3..] == made.cells)
    }
  }

  prove if is_one_history {
    every i in 1..table.size {
      is_bare_withdrawal(table[i], draft.format.actions)
        or (drafted.properties.row(table[i][1]) is some(then)
          and is_screened(table[i][3..], then.listing.address, staging.hidden_addresses(drafted)))
    }
  }

  File { number: draft.number, words: draft.format.actions, table }
}

// Not even a portal that ignores case could take it for an advert.
spec fn is_bare_withdrawal(row: [Text], words: ActionWords) -> Bool {
  row.size > 2
    and row[2] == words.withdraw
    and not is_same_word(row[2], words.add)
    and not is_same_word(row[2], words.change)
    and every i in 3..row.size { row[i] == "" }
}

// Whether the row advertises a property that's still for sale, in cells that fit the portal and
// passed the screen. It has to be on record as sent, so that it's withdrawn once it's sold.
spec fn may_go_out(row: [Text], drafted: State, filed: State, portal: Str, number: Int) -> Bool {
  if row.size < 3 { return false }

  (reference, action, cells) = (row[1], row[2], row[3..])
  filed.properties.row(reference) is some(now)
    and now.listing.status is :available
    and hides_street(cells, now.listing.address)
    and drafted.properties.row(reference) is some(then)
    and is_screened(cells, then.listing.address, staging.hidden_addresses(drafted))
    and drafted.portals.row(portal) is some(vocabulary)
    and (action == vocabulary.file_format().actions.add
      or action == vocabulary.file_format().actions.change)
    and fits(cells, vocabulary)
    and filed.deliveries.row((portal, reference)) is some(delivery)
    and delivery.content is :advert(_)
    and delivery.last_sent == number
}

// Whether the row gives its listing as that was when the download began, in the portal's words as
// they were at staging.
spec fn is_up_to_date(row: [Text], drafted: State, began: State, portal: Str) -> Bool {
  row.size > 2
    and began.properties.row(row[1]) is some(now)
    and drafted.portals.row(portal) is some(vocabulary)
    and gives_fields(row[3..], now.listing, vocabulary)
}

// Whether each address that's hidden now was already hidden when the adverts were screened.
spec fn was_screened_for_all(drafted: State, filed: State) -> Bool {
  every reference: Text {
    if filed.properties.row(reference) is some(now) and now.listing.address.is_hidden {
      drafted.properties.row(reference) is some(then)
        and then.listing.address == now.listing.address
    }
  }
}

// Whether the file withdraws each property that's off the market now, unless, as the download
// began, the portal had never been sent it or had acknowledged its withdrawal.
spec fn withdraws_all_gone(file: File, began: State, filed: State, portal: Str) -> Bool {
  every reference: Text {
    if filed.properties.row(reference) is some(now)
        and now.listing.status is not :available
        and not is_settled(began.deliveries.row((portal, reference)), :nothing) {
      any i in 1..file.table.size {
        is_bare_withdrawal(file.table[i], file.words) and file.table[i][1] == reference
      }
    }
  }
}

// Whether the file has a row for each listing that's still there, and that was undelivered as the
// download began, unless that may be parked.
spec fn has_all_undelivered(
  file: File,
  drafted: State,
  began: State,
  filed: State,
  portal: Str,
) -> Bool {
  every reference: Text {
    if filed.properties.row(reference) is not none
        and began.entries.row((portal, reference)) is some(entry)
        and not is_settled(began.deliveries.row((portal, reference)), entry.content)
        and not may_be_parked(reference, entry, drafted, began, portal) {
      any i in 1..file.table.size { file.table[i][1] == reference }
    }
  }
}

// That excuses no withdrawal, no corrected row, and no portal that resends rejected rows. Nor does
// it excuse an advert that keeps back an address, if the portal was ever sent another.
spec fn may_be_parked(
  reference: Str,
  entry: Entry,
  drafted: State,
  began: State,
  portal: Str,
) -> Bool {
  entry.content is :advert(_)
    and drafted.portals.row(portal)?.resends_rejected == false
    and began.deliveries.row((portal, reference)) is some(delivery)
    and delivery.content == entry.content
    and delivery.refusal()?.result == :rejected
    and if delivery.was_sent_other == true {
      not is_hidden(began, reference) and not entry.translation.is_redacted()
    }
}
