# Notes

## Open questions
- **Does an agent have to approve a listing before the download?** The spec only says that agents
  inspect. So they can see a staged export and correct their listings, but the download doesn't
  wait for them.
- **Is a sold property withdrawn from a portal that was never sent it?** Here it isn't. It's
  withdrawn from each portal for which a downloaded file has advertised it, answered or not.
- **Is the postcode part of a hidden street address?** Here it isn't: the house and the street are
  hidden, and the locality and the postcode are exported. Where a postcode would give the house
  away, leave it out of the listing.
- **What if one listing hides an address that another shows as its own?** The second is exported with
  it, since that may be a house in another town, or a later seller. Any other listing that mentions
  the hidden house is screened.
- **Which formats do the portals use?** The spec names none, so every portal gets CSV with its own
  headings, and answers in one CSV format. A portal is assumed to apply files in the order that they
  were downloaded, however late it answers them.

## Rules that must always hold
1. A seller's hidden street address never appears in an exported field.
2. A sold property is withdrawn in every export until that portal acknowledges it.
3. A late response to an older export never marks a newer change as delivered.
4. A change stays in every export until that portal acknowledges it, and then it's left out.
5. An advert meets its portal's required fields and length limits, and loses only optional sentences
   to do so.
6. An agent sees and changes only their own listings, and only a coordinator runs exports.
