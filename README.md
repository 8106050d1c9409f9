# Property Portal Export Batches

A real estate agency advertises on several portals, and each has its own categories, required fields and
length limits. This HTTP service keeps the agency's listings, fits them to each portal, and writes a CSV
file of just the additions, changes and withdrawals that the portal hasn't yet acknowledged. It never
contacts a portal. Someone takes the file there, and brings back the portal's response.

## The three promises
A rule that's *proved* holds for every input. One that's *tested* held for the cases that were tried.

1. **A seller's hidden street address never appears in an exported field.** It's proved that every cell of
   every advert has passed the *screen*, which is the search for hidden addresses, and that no cell has its
   own listing's hidden street, letter for letter. That the screen finds other spellings, or the address in
   another listing, is only tested. [It misses some](#what-the-screen-misses), so agents should still read
   their adverts.
2. **A sold property is withdrawn in every export until that portal acknowledges it.** This is proved of
   every file, for each portal that was ever sent the property. Reading the acknowledgment out of the
   portal's CSV is only tested.
3. **A late response to an older export never marks a newer change as delivered.** This is proved for any
   order of downloads and responses.

[The last section](#whats-proved-and-whats-tested) says what those proofs assume, and covers the other rules.

## How an export works
There are two kinds of user. An **agent** keeps their own listings, and sees no one else's. A
**coordinator** adds the agents, describes the portals and runs the exports, and can also do all that an
agent can, to any listing.

1. The coordinator **stages** an export for one portal. That translates each listing into an *advert* in the
   portal's columns, falling back to a broader category and dropping optional sentences to fit.
2. Agents **inspect** what became of their listings. If one corrects a listing, the export is *stale*, and the
   coordinator stages another. Nobody has to approve it.
3. The coordinator **downloads** the file, and takes it to the portal.
4. The coordinator uploads the portal's **response**, which has a result for each row. A row that the portal
   acknowledges is *delivered*, and the others are due again in the next export.

A listing is **held** back from a portal if none of its categories is there, a required field is empty, a
field is too long, or a hidden address is in anything but an optional sentence. If that portal may have an
older advert for it, that's withdrawn.

## Running an export
Build the server, and start it with a coordinator's name and password.

    stet build
    COORDINATOR_NAME=cora COORDINATOR_PASSWORD='a long password' tmp/main

It listens on `HOST` and `PORT` (127.0.0.1:8080), and keeps its data in the folder `DATA` (data/). To add
another coordinator, start it with another name.

Run the rest in a second shell, with curl 7.82 or later. It expects a server that has no data yet. First log
in, and define `api`, which makes a request as the coordinator and ends each reply with a line break.

```sh
token=$(curl -s 127.0.0.1:8080/login --json '{"name": "cora", "password": "a long password"}' |
  sed 's/.*"token":"\([^"]*\)".*/\1/')
api() { route=$1; shift; curl -s -H "Authorization: Bearer $token" "127.0.0.1:8080$route" "$@" | awk 1; }
```

Describe a portal called homefind, and add a cottage whose address is hidden. Each reply repeats what was
saved, and the listing is given a `reference`.

```sh
api /portals/homefind -X PUT --json '{
  "categories": {"residential": "HOME", "residential/house": "HOUSE"},
  "columns": [
    {"heading": "Type", "field": "category", "is_required": true},
    {"heading": "Text", "field": "description", "max_length": 40},
    {"heading": "Street", "field": "street_address"},
    {"heading": "Price", "field": "price", "is_required": true}]}'

api /listings --json '{
  "category": "residential/house/cottage", "title": "Stone cottage", "price": 250000,
  "address": {"house": "12", "street": "Elm Street", "locality": "Ashby", "is_hidden": true},
  "description": [
    {"text": "Two bedrooms."},
    {"text": "The best on Elm St.", "is_optional": true},
    {"text": "Roses climb over the porch all summer.", "is_optional": true}]}'
```

Stage export 1, and inspect it. The inspection shows that the cottage fell back to `residential/house`, and
lost one sentence for `reveals_address` and another for `too_long`.

```sh
api /portals/homefind/exports -X POST
api /portals/homefind/exports/1
```

Download the file. Here ID stands for the export's id, and REF for the listing's reference.

```sh
api /portals/homefind/exports/1/download -X POST | tee file.csv
```

    export,reference,action,Type,Text,Street,Price
    ID,REF,add,HOUSE,Two bedrooms.,,250000

Play the portal, by making a response that accepts every row, and upload it.

```sh
cut -d, -f1,2 file.csv | sed '1s/$/,result/; 2,$s/$/,accepted/' |
  api /portals/homefind/exports/1/response --data-binary @- -H 'Content-Type: text/csv'
```

    {"delivered":1,"undelivered":0,"outdated":0,"unknown_results":[]}

The cottage is now delivered, so the next export's file has only its headings.

```sh
api /portals/homefind/exports -X POST
api /portals/homefind/exports/2/download -X POST
```

## Known limits
- **Files must reach a portal in the order that they were downloaded,** though it may answer them in any.
  If it applies an addition after the withdrawal that followed it, the advert stays up, and no later export
  withdraws it.
- **A coordinator can't be removed,** and starting with another password leaves the old one working. So one
  who has left can still read every hidden address.
- **Staging doesn't warn of mass withdrawals.** One misspelled key in a portal's `categories` can withdraw
  every advert, and only inspection or the file shows it.
- **A portal that stops answering blocks the deletion of its listings** (409 `not_withdrawn`), so they go on
  counting towards the quota. The only way out is to write its response by hand.
- **Memory grows with each portal.** Fifty full portals, each with 5,000 listings of 8 KB, took 2.5 GB.

[Parking](#parking-rejected-rows) and [the screen](#what-the-screen-misses) have limits of their own.

## Routes
Lists of listings and exports come in pages. Pass a `limit` of 1 to 500, and a page's `next` as `from`.

| Route | Who | What it does |
|-|-|-|
| `POST /login`, `POST /logout` | anyone | Logs in with `name` and `password`, or out |
| `PUT /password` | anyone | Replaces `old_password` with `password` |
| `POST /agents`, `GET /agents`, `DELETE /agents/:id` | coordinator | Adds (`name`, `password`), lists or disables agents |
| `POST /listings`, `GET /listings` | agent | Adds or lists listings |
| `GET`, `PATCH /listings/:reference` | agent | Reads or changes one, as with `{"status": "sold"}` |
| `PUT /listings/:reference/agent` | coordinator | Gives it to the `agent` with that id |
| `DELETE /listings/:reference` | coordinator | Deletes one that's withdrawn everywhere |
| `PUT /portals/:portal` | coordinator | Describes a portal |
| `GET /portals`, `GET /portals/:portal` | agent | Reads the portals |
| `POST /portals/:portal/exports` | coordinator | Stages an export |
| `GET /portals/:portal/exports` | agent | Lists the exports, newest first |
| `GET /portals/:portal/exports/:number` | agent | Shows each listing's action, fields, dropped sentences, problems and rejection, and whether it's delivered or parked |
| `POST /portals/:portal/exports/:number/download` | coordinator | Returns the file |
| `POST /portals/:portal/exports/:number/response` | coordinator | Records the portal's response |

A **listing** has a `category`, a `title` and an `address` (`street`, `locality`, `is_hidden`, and
optionally `house` and `postcode`). It may have a `description`, an `energy_rating`, and whole numbers
for `price`, `bedrooms`, `bathrooms` and `floor_area`. Its `status` is `available`, which is the
default, `sold` or `off_market`. A category is a path from broad to narrow.

A **column**'s `field` is `category`, `title`, `description`, `street_address`, `locality`,
`postcode`, `price`, `bedrooms`, `bathrooms`, `floor_area` or `energy_rating`.

## Files and responses
A **file** is CSV, with `export`, `reference` and `action` (`add`, `change` or `withdraw`) before the
portal's columns. A **response** is CSV that repeats `export` and `reference`, and adds a `result` and
optionally a `message`. Any other column is ignored, and it may have 100 in all. A portal may have its
own format for both (below). Both are in UTF-8.

| `result` | What the next export has |
|-|-|
| `accepted` | No row, unless the listing has changed again |
| `rejected` | The row again, unless it's parked (below) |
| no row | The row again |
| `already_listed` | An addition again, as a change |
| `not_found` | A change again, as an addition. For a withdrawal, no row |

A listing may have several rows. They count as the first of `already_listed`, `rejected`, `not_found` and
`accepted` that any of them gives. The messages of those that aren't `accepted` are joined with "; ", and
the first 500 bytes are kept. The **receipt** counts each listing once, as `delivered`, `undelivered` or
`outdated` (a later export has sent something else, or it's been deleted).

A **refusal** is any result that doesn't deliver its row. It undoes an earlier upload's acknowledgment of
that listing for the same export, as if that had never come. Another export's acknowledgment stands, and a
later upload's row can still accept the listing. A listing that's been deleted meanwhile stays `outdated`,
so **upload all of a response before you delete a listing.** A refusal that was uploaded before the
service could undo an acknowledgment only counts once it's uploaded again. Inspection shows any refusal as
the listing's `rejection`.

## Stale exports
Inspection says whether an export `is_stale`. If it is, its download gets 409 `stale`, and another has to be
staged. Correcting a listing makes stale every export that hasn't been downloaded.

A file that's been downloaded can be fetched again after a change of price. But every export is stale once a
property that was for sale is sold or taken off the market, a hidden address is added or changed, or a hidden
listing's title or description is changed. So is one that passed an older version of the screen, if it gives
an address that today's finds.

## Parking rejected rows
Some portals suspend a feed that keeps repeating rows that they've rejected. Describe one of those with
`"resends_rejected": false`. It's true if it's left out. A row is then **parked**, and left out of that
portal's files, while both of these are so, unless it takes something down (below):
- It would have the same cells, under the same headings, as the row last sent for that listing.
- The rejection that inspection shows for it has the result `rejected`, as one for an unknown word does.
  Silence, `not_found`, `already_listed` and a late rejection of something older park nothing.

Inspection gives a listing that the export parks no action, and `is_parked` true until it's delivered. It
still shows its fields and its rejection. Once its agent corrects a field that the portal takes, it's in the
next export. To try all parked rows again, set `resends_rejected` to true and stage an export.

- An export goes by the setting that it was staged with, and by the responses uploaded before its first
  download. Changing the setting doesn't make it stale.
- A parked row isn't delivered, so **the portal goes on showing any older advert.**
- **A withdrawal is never parked.**
- **Nor is a row whose listing is hidden, or that lost a sentence for giving a hidden address,** unless that
  portal was never sent other cells for that listing. Where old data can't tell, the row is sent. A row
  that an agent reworded to take out another listing's address is parked like any other.
- **A rejected duplicate addition parks the change that would now work.** If two exports each add a listing,
  at different prices, and the portal accepts the first and gives the second `rejected`, the old price stays.

## A portal's own format
A description may have `file` and `response`. Either, and any of their parts, may be left out.

```sh
api /portals/casa -X PUT --json '{
  "categories": {"residential": "HOME"},
  "columns": [{"heading": "Title", "field": "title"}, {"heading": "Price", "field": "price"}],
  "file": {"delimiter": ";",
    "headings": {"export": "Batch", "reference": "Ref", "action": "Op"},
    "actions": {"add": "NEW", "change": "UPD", "withdraw": "DEL"}},
  "response": {"delimiter": ";",
    "headings": {"export": "Batch", "reference": "Ref", "result": "Code", "message": "Text"},
    "results": {"OK": "accepted", "WARN": "accepted", "E1": "rejected", "E404": "not_found",
      "DUP": "already_listed", "DONE": "rest_accepted"}}}'
```

With ID for the export's id, and A and B for references, this response delivers A's advert, and the
next export withdraws B again:

    The file                                  The response
    Batch;Ref;Op;Title;Price                  Batch;Ref;Code;Text
    ID;A;NEW;"Big; bright, airy";250000       ID;B;E77;Try later
    ID;B;DEL;;                                ID;;DONE;

- A `delimiter` is `","`, `";"`, `"\t"` or `"|"`.
- All of a file's headings must differ. `add` and `change` may have the same word, but that for
  `withdraw` must differ from both, ignoring case. Inspection keeps our words.
- An export keeps the format that it was staged with. A new format doesn't make it stale, or send an
  acknowledged advert again.
- A response is read by the description as it is at the upload, so you can mend that and upload again.
  Its headings and words are compared ignoring case and outer spaces, and must differ when they are.
- `results` has 1 to 500 words, which replace ours. Any other word then counts as `rejected`, and the
  receipt's `unknown_results` lists the first 20 such. A blank result is malformed.
- A **closing row** has the export's id, no reference, and a word for `rest_accepted`. It accepts each
  listing in that export's file that the upload doesn't name, unless an earlier upload for that export
  gave it another result. Without one, silence delivers nothing. If a response comes in several files, the
  closing row may be in any of them, since a later refusal undoes what the closing row accepted.

## Hidden addresses
An optional sentence that gives a hidden address is dropped, and anything else that gives one holds
the listing back. An advert that has already gone out is changed or withdrawn by the next export staged,
and that row isn't parked. The screen goes by these rules, and [misses some things](#what-the-screen-misses).

- Commas, line breaks and the end of `house` divide an address into parts.
- "Flat", "Apartment", "Apt" or "Unit" at the start of a part is set aside, with the number or single
  letter after it. So is a later part of `street` that only repeats the listing's locality.
- A part that's only a house number belongs with the part after it. A number alone isn't hidden.
- A numbered part is also read from its number on, without a flat at its end. So "No. 12 Elm Street", "3/12 Elm
  Street", "Rose Cottage 12 Elm Street" and "12 Elm Street Apt 3" each hide "12 Elm Street".
- The number may follow the name, as in "Calle Mayor 12", if that's all of `street` and the house has
  no other number.
- The hidden listing may not give any remaining part, with or without its number, or as "12 Elm". Nor
  may it give the whole of `street`, or a `house` that's a name. These are also matched inside longer
  words, as in "#ElmStreetLiving". **That can hold a harmless advert:** with `house` "Flat A", "a flat
  above a shop" counts as giving it, and so does "lovely" with a part "Ely".
- No other listing may give a numbered part ("12 Elm Street"), a part with the next ("Rose Cottage,
  Mill Lane", even if a number came between them), the flat with its building ("Flat 3, Maple Court")
  or the whole address, unless its own shown address has those words too. So a shown flat in the same
  building keeps its address, and a neighbor may name the street. Any listing may give an address of
  one part that has no number, since "The Old Rectory" can't be told from a street.
- A part with the next, where neither is numbered, doesn't count against another listing whose own
  locality has those words, in that order. That goes for all of its fields, whether it's shown or
  hidden. So hiding 12 "Elm Street, Camden, London" doesn't stop a listing in "Camden, London" from
  saying so. A numbered part, a flat with its building and a whole address count even in a locality.
- **No listing may give the number followed by the street's first two words,** unless its own shown address
  has them. The number is the last in `house`, such as 12 or 12b, or else the one that `street` begins with,
  and then the words are the next two. A flat that's set aside is passed over. So 12 "Elm Street Suite 3"
  and "Plot 12" "Elm Street" each hide "12 Elm Street". The hidden listing may not give them even inside a
  longer word, whether short forms are as typed or in full, as in "www.7StJohnsRoad.example".
- One number in a text gives no address, even if it has the house's and the street's digits run together.
  So a hidden 5 "E 75 St" may cost 575000. Only the whole of `street`, letter for letter, still counts there.
- A text also gives whatever it gives once these are decoded, one time: percent escapes, HTML's numeric
  references, `&nbsp;`, `&amp;` and `&apos;`. A malformed escape is plain text. What's exported stays as typed.

An address that's hidden when its listing is deleted goes on being screened in other listings. **The
last 5,000** such addresses are kept. They don't count towards the quota of listings, and no route shows
them. A new listing may still show the same address as its own. A coordinator can't forget a deleted
address, so **if one was hidden by mistake, correct it or show it before you delete its listing.**

### What the screen misses
Each of these is exported:
- Parts that are run together with no comma count as one. So a hidden "Rose Cottage Mill Lane" may say
  "On Mill Lane", and 12 "Elm Street Suite 3" may say "On Elm Street". So may it name a street of only
  numbers and initials, or of a few Hindi or Tamil syllables, if `street` has a flat or a district too.
- The rule of two words takes just that number and those words. It doesn't hide "12 Elm Street" for a
  `street` of "3 Maple Court 12 Elm Street" or "No. 12 Elm Street Suite 3", or "12 Broadway" for 12
  "Broadway Suite 3". Other listings may give it for 12 "2nd Floor, Elm Street", or a `house` of "12-14"
  or "12, Suite 3". And a hidden "Plot 12" "Elm Street" may say "12 Elm".
- Other listings are only screened for whole words, in the order that they were typed. So they may say
  "12 Elm", "Elm Street 12" or "www.12ElmStreet.example". They may give the whole address if "№", "No" or
  a Korean particle touches it, or if Chinese text touches a short form. They may also say "12 Main St" for
  12 "North Main Street", and "Hauptstraße 3" if the 3 is in `house`.
- Without its number, a short form isn't found inside a longer word. So a hidden 12 "Elm St" may say
  "#ElmStLiving", and 12 "Elm Street" may say "位于Elm St附近".
- The screen ignores most differences of case, accent and punctuation, and knows the usual English short
  forms, such as St and N. But it doesn't take "I" for "ı", "l" for "ł", "o" for "ø" or an apostrophe for
  "ʻ", or "West Broadway" with no number for "W Broadway". Nor does it know "5th" for "Fifth", "and" for
  "&", a misspelling, or a hint such as "opposite the Red Lion".
- No other escape is decoded, such as `&eacute;`, or `%2520`, which was escaped twice. Nor is one that was
  typed in the hidden address itself.
- Two unnumbered parts can't be told from a district. If "Rose Cottage, Mill Lane, Camden" is hidden in NW1,
  a listing whose locality is "Rose Cottage, Mill Lane" exports that.

Two changes that you might expect to protect an address don't:
- Changing a hidden address stops the old one being screened, though deleting its listing would have kept it.
- Correcting a neighbor's text doesn't stop a downloaded file. If the screen missed a hidden address in a
  shown listing, and its agent takes that out, the file can still be fetched with the address in it.

### What the screen holds needlessly
- A district's listings are held if it's the whole of a hidden address, or has what reads as a house number,
  as "London, N1" does.
- A neighbor can't name a hidden street that begins with a number, such as "8 Mile Road".

## What's proved, and what's tested
The proofs trust the library's store, and say nothing of a request that panics. Those about a whole
export hold for data that began empty and was changed by these routes. Data that any earlier release
wrote is assumed to be as consistent.

### Proved of a file
These hold whatever happens between staging and the download. The file is read back as CSV,
in the format that its portal had at staging (src/guarantees.stet and src/history.stet).
- It advertises only properties that are still for sale.
- It withdraws each property that's sold or off the market, unless by its first download the portal
  had never been sent it, or had acknowledged its withdrawal.
- It has each staged advert or withdrawal that was undelivered at its first download, unless it's parked.
- A row is only left out as parked if it's an advert, the export was staged with `resends_rejected` false,
  and at its first download the portal had rejected that very content. If the portal was ever sent other
  cells for it, its listing also isn't hidden, and no sentence is on record as dropped for giving an address.
- A withdrawal has no details. Its word differs from those for an advert, even ignoring case and outer
  spaces, which is checked whenever a format is read.
- At its first download, each advert gives its listing's fields as they are at that moment.
- It has exactly the rows that are on record as sent, once each, apart from deleted listings.
- Every cell of an advert passed the *screen*, which is the search for hidden addresses, and the screen was
  given every address that's hidden in a listing now. No cell has its own listing's hidden `street`,
  letter for letter. **That the screen recognizes anything more is only tested.**
- Each advert fills the required fields and meets the limits that the portal had at staging.

The last two hold because each cell is checked at every staging. The proof is that none skips the
check. That the download route sends the text that was proved is only tested.

### Proved of stale exports and deletions
- Every export becomes stale when a property that's for sale is sold or taken off the market, a hidden
  address is added or changed, or a hidden listing's title or description is changed.
- Any change to a listing's details or status makes stale each export that hasn't been downloaded.
- Only a portal's newest export can be downloaded, and only if it isn't stale. If it was staged with an
  older version of the screen, every cell must also pass today's.
- A listing isn't deleted before it's withdrawn everywhere, and deleting it keeps its hidden address. Both
  are also checked on every change. The screen is given each address that's kept. Keeping exactly the
  last 5,000 is only tested.

### Proved of downloads and responses
- A listing needs no row in just two cases, whatever the order of downloads and responses
  (src/acknowledgment.stet):
  - There's nothing to show, and the portal was never sent it.
  - The portal's last answer to some export acknowledged that content, no later export sent anything else,
    and no answer to that export or a later one contradicted it. Only `not_found` contradicts an advert, and
    only `already_listed` a withdrawal.
- So a refusal undoes its own export's acknowledgment. A late response never delivers a newer change, or
  undoes a newer export's acknowledgment.
- A row can only be parked if the portal rejected that content, and has been sent nothing else since.
- A first download records just the rows that are due and aren't parked, and a later one changes nothing.
  No download delivers anything.
- Once a response has been read, it's taken exactly if its export was downloaded, each row has that
  export's id, and each listing that it names was in the file.
- Each listing that a response names gets one result, by the order under "Routes", unless it's been
  deleted. Each that a closing row answers gets `accepted`. No other listing is affected.
- A response only delivers listings that were in its own export's file. So a parked row can only be
  delivered by a response to a file that had it.
- A response never delivers a listing for which it has a row that was read as `rejected` or
  `already_listed`. That an unknown word is read as `rejected` is only tested.
- A listing that a response doesn't name is only delivered by a closing row, and only if no earlier upload
  for that export gave it a result other than `accepted`. Those results are remembered for as long as
  their export is, which is also checked on every change.

### Proved of translating a listing
- Each field goes in its column in full, except that a hidden address leaves the street address empty,
  and a description may lose optional sentences. Joining the sentences is only tested.
- The category is the narrowest of the portal's that covers the listing's.
- Shortening a description keeps every required sentence in order, fits the limit if those do, and
  drops no sentence that there was still room for.

### Proved of who may do what
- An agent's lists and inspections have only their own listings. Looking up another's gets the same
  refusal as if it didn't exist. That the routes reply with just those answers is only tested.
- Only a coordinator changes portals and exports. This is also checked on every change. That an agent
  can't fetch a file is only tested.

### Checked on every change
A change to the data is refused if an agent changes another's listing, or if it passes the quota of listings
or of portals.

### Only tested
**The screen's reading of an address** is only tested. That covers its parts and other spellings, an address
in another listing's text, a number with its street's first two words, and escapes. It also covers what's let
through: a shown flat's own address, two unnumbered parts in a listing's own locality, and one number. The
tests draw addresses from known parts and type them in many ways, and one has over a thousand hidden.

**In a file,** tests alone show that a listing which fits isn't held back, and which optional sentences it
keeps. The same goes for the headings, the order of the rows in any format, and whether a row has the word
for `add` or for `change`, also once an acknowledgment has been undone.

**Between exports,** tests alone show that an advert's hash tells it from another, and so a corrected row from
a parked one. They also show that a new format sends nothing again, that the newest 100 exports are kept, and
that a deletion, or a new price after the download, doesn't make an export stale.

**Reading a response** is only tested, from its CSV, headings and words to its joined messages and the
receipt. So is that a rejection stays on record and parks its row, and what inspection says is parked.

**The allowances for old data** are only tested, apart from screening an old export again. An old export is
refused if it missed a correction, or parked the withdrawal of a listing that's since been sold. A closing row
passes over an old refusal, a refusal undoes an old acknowledgment, and the kept exports tell whether a
listing was sent other cells.

**The steps together** are tested in drawn histories with two pretend portals that lose files, answer late and
are misread. One has its own format, and lists only its failures. Each has resending turned off and on.
Listings are held, hidden, sold and deleted, also between staging and the download.

**The whole server** is tested for which routes need a coordinator, for requests at the same time, and for
crashes and disk faults. Tests also show that no reply to an agent depends on another's listing, apart from
the two ways in NOTES.md, and that one agent's repetitive listings don't stop an export.

**The largest agency** is tested on one portal. Its 5,000 listings of the greatest length are staged in about
4 seconds, or 8 if each hides an address of over a hundred parts, which may also take 600 MB of memory. With
5,000 more of those kept from deleted listings, it's about 15 seconds and 950 MB (slow/deleted.stet).
