# Notes

## Rules that must always hold
1. A seller's hidden street address never appears in an exported field. That goes for each part that
   README.md's rule screens, whether it was typed in `house` or in `street`. It still holds once the
   listing is deleted, while that's among the last 5,000 deleted with a hidden address.
2. A withdrawal is in every export until that portal acknowledges it, whether the listing is sold, off the
   market or held.
3. A late response to an older export never marks a newer change as delivered, or undoes a newer
   export's acknowledgment.
4. An addition or a change is in every export until that portal acknowledges it, unless it's parked. Once
   it's acknowledged, it's left out.
5. Only an advert is ever parked, and only if its portal doesn't resend rejected rows and has rejected it
   as it stands. So once its cells are corrected, it's in the next export. It isn't parked if its listing is
   hidden, or it lost a sentence for giving a hidden address, unless that portal was never sent other cells
   for that listing.
6. Only the portal's answer to a file that had a row delivers it. So parking never counts as delivery, and a
   closing row delivers only what its own export's file sent.
7. An upload never delivers a listing for which it has a row that's `rejected`, `already_listed` or
   unknown, whatever its other rows say. Nor does a closing row outrank a refusal in its export, whichever
   is uploaded first.
8. At its first download, a file has each of its listings as that listing is at that moment.
9. An advert meets its portal's required fields and length limits, and loses only optional sentences
   to do so.
10. In any format, a file has the same rows and cells as in ours, and a withdrawal can't be read as an
    advert.
11. An agent sees and changes only their own listings, and only a coordinator runs exports.
12. Another seller's hidden address never holds back a flat in the same building for showing its own
    address. Nor does it hold a listing back for two unnumbered parts in that listing's own locality, unless
    they're that whole address, or its flat and building.
13. No exported field has a hidden address's number with its street's first two words, unless that listing's
    own shown address has them. The hidden listing is screened for them even inside a longer word, and other
    listings are screened for whole words. README.md says how the number and the words are read.

## Other rules

### Listings and agents
- A sold listing can be made available again, and is then exported again.
- A disabled agent's listings go on being exported. An agent who forgets their password gets a new
  account, and a coordinator gives it their listings.
- An agent can tell two things of others' listings: that one of them made an export stale, and that a
  hidden address is in the agent's own text (`reveals_address`). Neither says which listing it is.
- The quotas are 5,000 listings, 50 portals and 500 categories for each. Portals can't be deleted. A
  description may have 100 sentences and 8,000 bytes, other texts 300 bytes, and a response 8 MiB.

### Adverts and formats
- Optional sentences are kept from first to last, each if there's still room. Nothing else is ever
  shortened. Lengths count Unicode code points, with one space between sentences.
- A sold property is withdrawn only from portals for which a downloaded file has advertised it,
  answered or not.
- Cells that begin with "=" are exported as typed, since a file is for the portal's importer.
- A file's headings are compared exactly, so "Price" and "price" differ. A column may be headed `export`,
  `reference` or `action` once that heading has been renamed.
- Where case is ignored, that goes for every alphabet, and outer spaces are ignored too. So the word for
  `withdraw` can't be "NEW " if that for `add` is "new".
- Reading a portal shows `file` or `response` only if it was given, with our delimiter, headings and
  actions for those that were left out.

### Hidden addresses
- The locality and the postcode aren't hidden. Where a postcode would give the house away, leave it out.
  But a hidden listing is screened in every field. So one whose locality has its street's name, or whose
  postcode was also typed in `street`, is held from portals that take that field.
- A single letter counts as a house number, but initials that end an address, as in "Washington, D.C.",
  don't make two parts numbered. A part of two letters, such as IL, is only found as a whole word. "Flat"
  before any other word is part of a name, as in Flat Iron Lane.
- Of two house numbers in a row, as in "3, 12 Elm Street", the second belongs to the street.
- Among a street's first two words, "King's" and "S.W." count as one each, and "Saint-Denis" as two. They
  may run past a comma. A street of one word counts with just that.
- The last number of a `house` such as "Top Flat 12" or "Unit 3/12" counts with those words, unless `house`
  has one that's clearly not a flat's, as "12 Apt 3" has. "12-B" counts both as 12 and as 12b.
- An HTML reference is malformed without its semicolon, or if its number is no character's. So is a percent
  escape that isn't part of a UTF-8 character. A listing's own shown address and locality count as its own
  once they're decoded too.
- "5,750" and "5.75" are each one number in a text, but "5 75" and "5/75" are two.
- An address is still whole without the locality that its `street` repeats. So a hidden "Rose Cottage,
  Mill Lane, Ashby" in Ashby holds a listing whose locality is "Rose Cottage, Mill Lane". A locality that
  has commas is repeated by any one of its parts.
- A listing's own address may run on into its locality and postcode, but a hidden address that's only
  in one of those isn't its own. "Flat 1, 2 Elm Street" doesn't have the words "12 Elm Street".
- A text that keeps beginning a hidden address, as "1 1 1 1 …" can, counts as giving it once the search
  passes eight steps for each word. That can't happen in 15 words or fewer.
- An address that's deleted twice takes two of the 5,000 places.

### Exports
- An export has the listings and the portal's description as they were at staging. Its rows are fixed at the
  first download, so a response that comes before then counts.
- Only a portal's newest export can be inspected or downloaded (409 `superseded`). Staging again
  replaces one that wasn't downloaded, and skips its number.
- An export stays stale even if the change is undone. Adding a shown listing, giving one to another agent,
  a change that leaves it as it was and describing a portal don't make an export stale.
- Selling a listing that was already off the market only makes downloaded exports stale if some portal's
  last file left it out as parked. It then does so on every portal.
- Each portal's newest 100 exports are kept. A response to an older one gets 404, but a row that it
  rejected stays parked.
- A cell is known by its column's heading, so renaming or reordering a portal's columns sends its parked
  adverts again. A new `file` format doesn't. All of a listing's withdrawals count as the same row, which
  has other cells than any advert.
- A parked row that's tried again, and isn't answered, is parked again once `resends_rejected` is false.

### Responses
- A response may be partial, late or repeated. It's refused whole if any row, even a closing one, is
  malformed or isn't from that export.
- A response's other columns may share a heading. Its four own may each come only once.
- Every receipt has `unknown_results`, whose words have no outer spaces. A portal with no `results` has
  no closing row, and an unknown word from it is malformed.
- A second closing row adds nothing. One counts a deleted listing as `outdated`, as that listing's own
  row would. It passes over a listing that was ever given another result in that export, even if a row
  has accepted it since.
- Accepting an older export delivers a change if every export since has sent the same content. A
  `rejected` in another export doesn't undo that. A `not_found` for an advert, or an `already_listed` for a
  withdrawal, does, unless it's about an older export. Either also outranks a later acceptance in its own.

### Old data
The data's layouts are numbered as the files in saved/ are.
- An address that was deleted before layout 3 wasn't kept, and isn't screened.
- An export that was staged before layout 3, and hasn't been downloaded, is stale if any of its adverts
  would now be different, even if that's only because its portal was described again.
- Before layout 4, only a listing's latest refusal was kept. So for a file that was first downloaded then, a
  closing row also passes over a listing that the portal has refused in any later export.
- Before layout 6, only a listing's latest acknowledgment was kept. If a refusal undoes one of those, the row
  is sent again, even if an older export had delivered it too.
- For a listing that was first sent before layout 6, only the kept exports tell whether it was sent other
  cells. Once any is forgotten, it's taken to have been, unless its row dates from export 1.
