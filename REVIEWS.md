# Reviews

## 2027-01-07, of 08fe1a1
There are four bugs, and each puts a hidden address in a downloaded file. None was found in delivery,
parking, access or storage.

### What was tried
All of it ran against the built server, over HTTP.
- About 50 ways of typing a hidden address, each given in its own listing and in another. 363 pairs of
  a hidden flat and a shown one in the same building, of which none was wrongly held.
- 10,000 random steps against a pretend portal that loses files, rejects rows, uses closing rows, and
  answers late, twice or in part. They mixed in sales, holds, deletions, `resends_rejected` and kills.
- Responses with a BOM, blank lines, stray quotes, long messages or a missing end. Nulls and misspelled
  fields. A stranger, another agent and a disabled one. A repeated idempotency key.
- Eight callers staging and downloading at once, the 101st export, and a journal cut short, on which
  the server refuses to start.
- 5,000 listings of 8 KB on each of 50 portals. Staging took under a second, and a restart 8 seconds.
  That takes 2.5 GB of memory and 2.3 GB of disk. README.md's figures are for one portal.

### Bugs, worst first
To see one, describe a portal with a `description` column. Add a listing with the hidden address, in the
locality Ashby, and another that's shown at 1 Oak Road. Give both the sentence, and stage and download.
The right answer is always that the listing named is held with `reveals_address`, or loses the sentence
if that's optional, since SPEC.md says that a hidden street address never appears in an exported field.
Instead, the file has the sentence as it was typed.

**1. A hidden listing exports its own house and street, if `street` also has a suite, a building or some
kinds of flat.** README.md says that a numbered part "is also read as just its house and street", and
"Elm Street Apt 3" is rightly held. Its limit on parts with no comma only applies "otherwise".

| `house` | `street` | Sentence | Exported by |
|-|-|-|-|
| 12 | Elm Street Suite 3 | View 12 Elm Street today. | both |
| 12 | Elm Street Apt PH1 | View 12 Elm Street today. | both |
| 12 | Elm Street Flat GF | View 12 Elm Street today. | both |
| | 3 Maple Court 12 Elm Street | View 12 Elm Street today. | both |
| 12 | Elm Street #3 | View 12 Elm Street today. | the other listing |
| 12 | Elm Street #3 | On Elm Street. | the hidden listing |

**2. Another listing exports a hidden house and street, if `house` has words beside its number.** Hide
`street` "Elm Street" with `house` "Rose Cottage 12", "Top Flat 12", "Plot 12", "12 (rear)" or "12, Top
Floor". In each case the other listing exports "Next door to 12 Elm Street." With the first three, the
hidden listing also exports "12 Elm". README.md says that "Rose Cottage 12 Elm Street" hides "12 Elm
Street", and rule 1 of NOTES.md holds "whether it was typed in `house` or in `street`". The first two are
rightly held when it's all typed in `street`.

**3. A street with a short form gets out in a hashtag or a web address.** README.md says that a hidden
listing's street is "also matched inside longer words", and "#ElmStreetLiving" is rightly held. The hidden
listing exports each of these, though it has the street's very letters.

| `house` | `street` | Sentence |
|-|-|-|
| 7 | St Johns Road | `See www.7StJohnsRoad.example.` |
| 4 | Mt Pleasant | `#4MtPleasant` |
| 12 | Elm St | `#ElmStLiving` |

**4. Some differences of case, accent, punctuation or short form get past the screen.** README.md says
that it knows all four. With `house` 12, the hidden listing exports each of these. So does the other
listing, which shouldn't in the first four.

| `street` | Sentence | The difference |
|-|-|-|
| Kırlangıç Sokak | 12 KIRLANGIÇ SOKAK | capitals |
| Długa | View 12 Dluga. | the stroke of ł |
| Søndergade | View 12 Sondergade. | the stroke of ø |
| Piʻikoi Street | 12 Pi'ikoi Street | a plain apostrophe for U+02BB |
| W Broadway | On West Broadway. | W, and likewise the other way round |

### For the owner to decide
The program does each of these as README.md or NOTES.md says. Each was seen, and could hurt a user.
1. **Should the row that hides an address ever be parked?** A portal accepts an advert with "12 Elm
   Street". The seller hides it, and the portal rejects that change once. With `resends_rejected` false,
   no later file has a row for it, so the address stays public. A rejected off-market withdrawal does the
   same. This is also NOTES.md's second question.
2. **Should there be a way to undo a mistaken acceptance?** A portal's word is wrongly described as
   `accepted`, and answers a sold property's withdrawal. Mending the description and uploading again, as
   README.md suggests, still gives `delivered` 1, and the withdrawal isn't sent again. The known limit on
   a closing row that's uploaded first ends the same way, and the listing can then be deleted.
3. **Should a row stay parked when its action has changed?** Export 1 adds A, its price is cut, and export
   2 adds it again. The portal accepts the first, and gives the duplicate `rejected`. The `change` that
   would now work is parked, so the old price stays. Likewise, `already_listed` and then `rejected` in two
   uploads park a row that the other order sends as a change.
4. **Should one mistaken hidden address be able to withdraw others' adverts for good?** An agent hides
   `house` "3", `street` "bedroom", and another's "3 bedroom house" is withdrawn. Nothing says which
   listing caused it, and once that's deleted it can't be corrected. A hidden "12 Elm Street, London, N1"
   likewise holds a listing whose locality is "London, N1".
5. **Should a second listing of a hidden property be stopped?** A shown duplicate, such as the same house
   to let, exports the whole address with no warning. And once a hidden listing is changed to another
   address, other listings may give its old one, though deleting it would have kept that hidden.
6. **Are the screen's stated limits acceptable?** Other listings export "12 Elm Street" for a hidden 12
   "Elm Street Ashby" or 12-14 Elm Street, "12 Main St" for 12 North Main Street, "Hauptstraße 3" where the
   3 is in `house`, and "The Old Rectory". A hidden listing itself exports "12 5th Avenue" for 12 Fifth
   Avenue, and "On Mill Lane" for "Rose Cottage Mill Lane".

## 2027-01-07, of f7d6122
This is a second review of the same code, in places that the one above didn't try. Its four bugs are
still open. There are five more: four put a hidden address in a downloaded file, and one withdraws a
harmless advert. The numbering goes on from above.

### What was tried
All of it ran against the built server, over HTTP. Only the first item found bugs.
- About 90 more addresses and sentences: numbered streets, Indian, East Asian and other scripts, text in
  two scripts, and pasted links and HTML.
- Upgrading data that five earlier releases wrote (15597a7, 1203fb3, 8166e50, 8254bdc and bb252e0), with
  exports that were staged, partly answered, out of date or less well screened. Each old release then
  refuses to start on the upgraded data.
- 30,000 listings with random addresses of numbers, marks, symbols and unseen characters. None made
  staging panic or slow.
- 5,000 listings with every column full, of quotes alone (a 100 MB file), with every sentence dropped,
  and in Korean. The slowest to stage, at 21 seconds, were filled with a ligature that unfolds to 18
  characters. Then 110 exports of 5,000 rejected rows each, and a restart.
- Patches of part of an address, repeated JSON keys, made-up page cursors, a second coordinator, an
  agent's name in `COORDINATOR_NAME`, and an old session after a change of password.
- Responses in UTF-16, as multipart, with CR alone, with short or empty rows, and with 101 columns. Each is
  refused, though nothing documents the limit of 100 columns.

### Bugs, worst first
Set up 5 to 8 as in the review above: a hidden listing in Ashby, and another shown at 1 Oak Road, each with
the sentence as a required one. The right answer is that the listing named is held with `reveals_address`,
since SPEC.md says that a hidden street address never appears in an exported field. Instead, the file has
the sentence as it was typed.

**5. A street whose name is only numbers and initials isn't hidden, once the address has a flat or a
town.** Much of Utah is addressed like this. The sentence has the house and street letter for letter, and
README.md says that a flat and a repeated locality are set aside. Both listings are rightly held with just
"E 200 S" in `street`, or with East and South written out everywhere.

| `house` | `street` | Sentence | Exported by |
|-|-|-|-|
| 350 | E 200 S, Apt 4 | View 350 E 200 S today. | both |
| 350 | E 200 S Apt 4 | View 350 E 200 S today. | both |
| 1200 | I-35, Unit 4 | View 1200 I-35 today. | both |
| Apt 4 | 350 E 200 S | View 350 E 200 S today. | the other listing |
| 350 | E 200 S, Ashby | View 350 E 200 S today. | the other listing |

**6. Some streets in Hindi or Tamil aren't hidden, once a district follows them.** Again the sentence has
the house and street letter for letter, and README.md lets neither listing give a numbered part. The first
is "Gandhi Road, Karol Bagh", which is rightly held in Latin letters.

| `house` | `street` | Sentence | Exported by |
|-|-|-|-|
| 12 | गांधी रोड, करोल बाग | 12 गांधी रोड पर घर। | both |
| 12 | लोधी रोड, जोर बाग | 12 लोधी रोड पर घर। | both |
| 12 | நேரு சாலை, அடையாறு | 12 நேரு சாலை | both |

**7. The plainest address gets out in a pasted link, or in pasted HTML.** A link to a map or a brochure is
the likely case. With "+" for its spaces, the first is rightly held. README.md's limits don't mention these.

| `house` | `street` | Sentence | Exported by |
|-|-|-|-|
| 12 | Elm Street | `https://maps.example/?q=12%20Elm%20Street` | both |
| 12 | Elm Street | `https://agency.example/12%20Elm%20Street.pdf` | both |
| 12 | Elm Street | `12&nbsp;Elm&nbsp;Street` | both |
| 12 | King's Road | `12 King&#39;s Road` | both |

**8. A whole address gets out if a number sign, Chinese text or a Korean particle touches it.** Each is
usually written with no space. README.md lets no other listing give the whole address. "No. 12 Elm Street"
and "靠近12 Elm Street的房子" are rightly held.

| `house` | `street` | Sentence | Exported by |
|-|-|-|-|
| 12 | Elm Street | Next to №12 Elm Street. | the other listing, also with Nº12 or No12 |
| 12 | Elm St | 靠近12 Elm St的房子 | the other listing |
| | 세종대로 110 | 세종대로 110에 위치한 집 | the other listing |
| 12 | Elm Street | 位于Elm St附近 | the hidden listing |

**9. A new price withdraws a hidden listing on a numbered street.** Give a portal `price` and `postcode`
columns. Hide `house` "5", `street` "E 75 St", at 600000, export it and have it accepted. Cut the price to
575000. The next file should have a `change`, since a price gives no address and README.md says that a
number alone isn't hidden. It has a `withdraw`, and inspection says `reveals_address` for the price. With
"E 75th St" it's right. Likewise, a hidden 100 "W 23 St" is held for the postcode 10023.

### For the owner to decide
Each of these was seen, and could hurt a user, though it may be meant.

7. **Should there be a way to remove a coordinator?** One who has left, or whose password was stolen, can
   read every hidden address for good. `DELETE /agents/:id` from a second coordinator gets 403 `outranked`,
   and starting with another `COORDINATOR_PASSWORD` leaves the old one working. README.md doesn't say so.
8. **Is it safe to assume that a portal applies files in order?** NOTES.md does. Export 1 adds A, A is
   sold, and export 2 withdraws it. If the portal gets the second file first, it answers `not_found`, and
   then `accepted` to the first. No later export withdraws A, and it can be deleted while it's advertised.
9. **Should a portal be able to be retired?** Once one stops answering, no listing that's advertised there
   can be deleted (409 `not_withdrawn`), so each counts towards the 5,000. The only way out is to write the
   portal's response by hand.
10. **Should staging warn of mass withdrawals?** One misspelled key in a portal's `categories` withdrew
    every advert. The reply to staging has no counts, so only inspection or the file shows it.
11. **Should correcting a neighbor's text stop a downloaded file?** If the screen misses a hidden address
    in a shown listing, as in bug 8, and its agent takes it out, the file can still be fetched with the
    address in it. Rewording the hidden listing would have stopped it.
12. **Are these holds of harmless adverts acceptable?** A hidden 200 "8 Mile Road" withdraws another's
    advert for "Close to 8 Mile Road.", though a neighbor may name the street. A hidden 3 Park Road is held
    for "Sleeps 3." followed by "Parking for two.", though both are optional and one could be dropped.
13. **Are these further limits of the screen acceptable?** Other listings export "12 Elm Street" for a hidden
    12 "2nd Floor, Elm Street", and "Calle Mayor, 12" for "Calle Mayor, 12, Centro". With `house` "3B" and
    `street` "Calle Mayor 12", they export "Calle Mayor 12", and the hidden listing exports "En Calle Mayor."
14. **Will anyone open a file in a spreadsheet?** An agent's title of `=HYPERLINK(…)` is exported as typed,
    as NOTES.md says, and a spreadsheet would take it for a formula.
