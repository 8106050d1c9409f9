# Notes

## Open questions
- Should a coordinator be able to forget a deleted address? One that was hidden by mistake goes on
  holding other listings until 5,000 more are deleted, and no route shows or removes it. Today it has to
  be corrected, or shown, before its listing is deleted.

## Rules that must always hold
1. A seller's hidden street address never appears in an exported field. That goes for each part that
   README.md's rule screens, whether it was typed in `house` or in `street`.
2. A sold property is withdrawn in every export until that portal acknowledges it.
3. A late response to an older export never marks a newer change as delivered.
4. A change stays in every export until that portal acknowledges it, and then it's left out.
5. An advert meets its portal's required fields and length limits, and loses only optional sentences
   to do so.
6. An agent sees and changes only their own listings, and only a coordinator runs exports.
7. Hiding one flat never holds back another flat in the building for showing its own address.
8. Deleting a listing never lets its hidden address into an export, while it's among the last 5,000
   deleted with one.
9. Another seller's hidden address never holds a listing back for two unnumbered parts in that
   listing's own locality, unless they're that whole address, or its flat and building.
10. At its first download, a file has each of its listings as that listing is at that moment.

## Other rules
- Agents inspect a staged export and correct their listings, but the download needs no approval.
- A sold property is withdrawn only from portals for which a downloaded file has advertised it,
  answered or not.
- The locality and the postcode aren't hidden. Where a postcode would give the house away, leave it out.
- A listing may show its own address though another hides the same one.
- Every portal gets CSV with its own headings, and answers in one CSV format. A portal applies files
  in the order that they were downloaded, however late it answers them.
- Optional sentences are kept from first to last, each if there's still room. Nothing else is ever
  shortened. Lengths count Unicode code points, with one space between sentences.
- A listing is held back from a portal if none of its categories is there, a required field is empty,
  a field is too long, or a hidden address is in anything but an optional sentence. If that portal may
  have an older advert for it, that's withdrawn.
- A hidden listing is screened in every field. So one whose locality has its street's name, or whose
  postcode was also typed in `street`, is held from portals that take that field.
- Other listings aren't screened for more than README.md says. They may say "12 Main St" for 12 North
  Main Street, "12 Elm Street" for 12-14, and "Hauptstraße 3" if the 3 is in `house`.
- A single letter counts as a house number, and a part of two letters, such as IL, is only found as a
  whole word. "Flat" before any other word is part of a name, as in Flat Iron Lane.
- Of two house numbers in a row, as in "3, 12 Elm Street", the second belongs to the street.
- A locality that has commas is repeated by any one of its parts.
- An address is still whole without the locality that its `street` repeats. So a hidden "Rose Cottage,
  Mill Lane, Ashby" in Ashby holds a listing whose locality is "Rose Cottage, Mill Lane".
- Initials that end an address, as in "Washington, D.C.", don't make two parts numbered.
- A listing's own address may run on into its locality and postcode, but a hidden address that's only
  in one of those isn't its own. "Flat 1, 2 Elm Street" doesn't have the words "12 Elm Street".
- A text that keeps beginning a hidden address, as "1 1 1 1 …" can, counts as giving it once the search
  passes eight steps for each word. That can't happen in 15 words or fewer.
- An address that's deleted twice takes two of the 5,000 places. One that was deleted before the service
  kept them isn't screened. Deleting doesn't make an export stale.
- An export has the listings and the portal's description as they were at staging. Its rows are fixed
  at the first download, so a response that comes before then counts.
- Only a portal's newest export can be inspected or downloaded (409 `superseded`). Staging again
  replaces one that wasn't downloaded, and skips its number.
- Any change to a listing's details or status makes stale every export, on every portal, that hasn't
  been downloaded, even if the change is undone. It's shown as stale, and gets 409 `stale` until it's
  staged again. Adding a shown listing, giving one to another agent, a change that leaves it as it was
  and describing a portal don't count.
- Every export, even one that's been downloaded, is stale once any listing is sold or taken off the
  market, a hidden address is added or changed, or a hidden listing's title or description is changed.
  So is one that an earlier release staged, if it gives an address that's screened now.
- An export that was staged before edits were counted, and hasn't been downloaded, is stale if any of
  its adverts would now be different, even if that's only because its portal was described again.
- An agent can tell two things of others' listings: that one of them made an export stale, and that a
  hidden address is in the agent's own text (`reveals_address`). Neither says which listing it is.
- A sold listing can be made available again, and is then exported again.
- A response may be partial, late or repeated. It's refused whole if a row is malformed, repeats a
  listing, or isn't from that export. The first 500 bytes of a row's message are kept.
- Accepting an older export delivers a change if every export since has sent the same content. A
  later `rejected` doesn't undo an acceptance. A `not_found` for an advert, or an `already_listed`
  for a withdrawal, does, unless it's about an older export.
- Each portal's newest 100 exports are kept. A response to an older one gets 404.
- Cells that begin with "=" are exported as typed, since a file is for the portal's importer.
- A disabled agent's listings go on being exported. An agent who forgets their password gets a new
  account, and a coordinator gives it their listings.
- The quotas are 5,000 listings, 50 portals and 500 categories for each. Portals can't be deleted. A
  description may have 100 sentences and 8,000 bytes, other texts 300 bytes, and a response 8 MiB.
