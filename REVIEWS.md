# Reviews

## 2027-01-07, of 08fe1a1
There are four bugs, and each puts a hidden address in a downloaded file. None was found in delivery,
parking, access or storage.

### What was tried
All of it ran against the built server, over HTTP.
- About 50 ways of typing a hidden address, each given in its own listing and in another. 363 pairs of
  a hidden flat and a shown one in the same building, of which none was wrongly held.
- 10,000 random steps against a pretend portal that loses files, rejects rows, uses closing rows, and
  answers late, twice or in part. They mixed in sales, holds, deletions, `resends_rejected` and kills.
- Responses with a BOM, blank lines, stray quotes, long messages or a missing end. Nulls and misspelled
  fields. A stranger, another agent and a disabled one. A repeated idempotency key.
- Eight callers staging and downloading at once, the 101st export, and a journal cut short, on which
  the server refuses to start.
- 5,000 listings of 8 KB on each of 50 portals. Staging took under a second, and a restart 8 seconds.
  That takes 2.5 GB of memory and 2.3 GB of disk. README.md's figures are for one portal.

### Bugs, worst first
To see one, describe a portal with a `description` column. Add a listing with the hidden address, in the
locality Ashby, and another that's shown at 1 Oak Road. Give both the sentence, and stage and download.
The right answer is always that the listing named is held with `reveals_address`, or loses the sentence
if that's optional, since SPEC.md says that a hidden street address never appears in an exported field.
Instead, the file has the sentence as it was typed.

**1. A hidden listing exports its own house and street, if `street` also has a suite, a building or some
kinds of flat.** README.md says that a numbered part "is also read as just its house and street", and
"Elm Street Apt 3" is rightly held. Its limit on parts with no comma only applies "otherwise".

| `house` | `street` | Sentence | Exported by |
|-|-|-|-|
| 12 | Elm Street Suite 3 | View 12 Elm Street today. | both |
| 12 | Elm Street Apt PH1 | View 12 Elm Street today. | both |
| 12 | Elm Street Flat GF | View 12 Elm Street today. | both |
| | 3 Maple Court 12 Elm Street | View 12 Elm Street today. | both |
| 12 | Elm Street #3 | View 12 Elm Street today. | the other listing |
| 12 | Elm Street #3 | On Elm Street. | the hidden listing |

**2. Another listing exports a hidden house and street, if `house` has words beside its number.** Hide
`street` "Elm Street" with `house` "Rose Cottage 12", "Top Flat 12", "Plot 12", "12 (rear)" or "12, Top
Floor". In each case the other listing exports "Next door to 12 Elm Street." With the first three, the
hidden listing also exports "12 Elm". README.md says that "Rose Cottage 12 Elm Street" hides "12 Elm
Street", and rule 1 of NOTES.md holds "whether it was typed in `house` or in `street`". The first two are
rightly held when it's all typed in `street`.

**3. A street with a short form gets out in a hashtag or a web address.** README.md says that a hidden
listing's street is "also matched inside longer words", and "#ElmStreetLiving" is rightly held. The hidden
listing exports each of these, though it has the street's very letters.

| `house` | `street` | Sentence |
|-|-|-|
| 7 | St Johns Road | `See www.7StJohnsRoad.example.` |
| 4 | Mt Pleasant | `#4MtPleasant` |
| 12 | Elm St | `#ElmStLiving` |

**4. Some differences of case, accent, punctuation or short form get past the screen.** README.md says
that it knows all four. With `house` 12, the hidden listing exports each of these. So does the other
listing, which shouldn't in the first four.

| `street` | Sentence | The difference |
|-|-|-|
| Kırlangıç Sokak | 12 KIRLANGIÇ SOKAK | capitals |
| Długa | View 12 Dluga. | the stroke of ł |
| Søndergade | View 12 Sondergade. | the stroke of ø |
| Piʻikoi Street | 12 Pi'ikoi Street | a plain apostrophe for U+02BB |
| W Broadway | On West Broadway. | W, and likewise the other way round |

### For the owner to decide
The program does each of these as README.md or NOTES.md says. Each was seen, and could hurt a user.
1. **Should the row that hides an address ever be parked?** A portal accepts an advert with "12 Elm
   Street". The seller hides it, and the portal rejects that change once. With `resends_rejected` false,
   no later file has a row for it, so the address stays public. A rejected off-market withdrawal does the
   same. This is also NOTES.md's second question.
2. **Should there be a way to undo a mistaken acceptance?** A portal's word is wrongly described as
   `accepted`, and answers a sold property's withdrawal. Mending the description and uploading again, as
   README.md suggests, still gives `delivered` 1, and the withdrawal isn't sent again. The known limit on
   a closing row that's uploaded first ends the same way, and the listing can then be deleted.
3. **Should a row stay parked when its action has changed?** Export 1 adds A, its price is cut, and export
   2 adds it again. The portal accepts the first, and gives the duplicate `rejected`. The `change` that
   would now work is parked, so the old price stays. Likewise, `already_listed` and then `rejected` in two
   uploads park a row that the other order sends as a change.
4. **Should one mistaken hidden address be able to withdraw others' adverts for good?** An agent hides
   `house` "3", `street` "bedroom", and another's "3 bedroom house" is withdrawn. Nothing says which
   listing caused it, and once that's deleted it can't be corrected. A hidden "12 Elm Street, London, N1"
   likewise holds a listing whose locality is "London, N1".
5. **Should a second listing of a hidden property be stopped?** A shown duplicate, such as the same house
   to let, exports the whole address with no warning. And once a hidden listing is changed to another
   address, other listings may give its old one, though deleting it would have kept that hidden.
6. **Are the screen's stated limits acceptable?** Other listings export "12 Elm Street" for a hidden 12
   "Elm Street Ashby" or 12-14 Elm Street, "12 Main St" for 12 North Main Street, "Hauptstraße 3" where the
   3 is in `house`, and "The Old Rectory". A hidden listing itself exports "12 5th Avenue" for 12 Fifth
   Avenue, and "On Mill Lane" for "Rose Cottage Mill Lane".
