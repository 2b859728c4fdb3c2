# Notes

## Rules that must always hold
1. A need that is included in a town's request is counted once in every total, and no need is dropped.
2. An overlap that may be counted wrongly is marked for review.
3. A pack counts as exactly its contents.
4. The rows of a town's places add up to its total, and the towns' totals to the disaster's.
5. A revised request replaces the earlier one, and keeps its deliveries. Every revision stays as it was filed.
6. A review changes only the figures that it gives.
7. The `lines` and `overlaps` that a request's current revision shows are accepted again as they are.
8. Only what a receiver confirms counts as delivered, and it counts once. Goods that are pledged or on the road never do, and never end a village's `waiting`.
9. When a pledge lapses, its unshipped part is an open need again, and its shipped part still counts.
10. Two donors never take the same need.
11. Transfers never make more goods. In a disaster's totals, `received` is `delivered` plus `surplus` plus what transfers have on the road or have lost.
12. No place ever holds less than nothing, even when callers race.
13. At any moment a village is in just one town, the same in every disaster and every list, even when callers race.
14. A move loses nothing that the village has asked for, been promised, received or sent.
15. A village doesn't leave a town that has included some of its need since the town last sent its lines, in any disaster.
16. Nobody but the agency speaks for another place or another donor.
17. Only a pledge's donor, the people of its place and the agency can tell who made it. A transfer is shown only to its two places' people and the agency.
18. A token is never stored. Once it has been revoked or replaced, no transaction that begins afterward saves anything for it.
19. A write that's repeated within a day with its key is done once, on every route.
20. While every town is within the limit that README.md gives, nothing that has been filed stops the advisory, the totals, a pledge or a transfer, however often it was revised or reviewed. Earlier revisions don't slow a call about what's in force.

## Other rules
These are the ones that neither SPEC.md nor README.md gives.

### Names and the catalog
- A name can't begin or end with a space of any kind. Names are unique without regard to case or to how an accent was typed, among disasters, among towns and among one town's villages.
- Apart from a village's town, disasters, places, items and packs can't be changed or removed, and nor can an account's role or place.
- A pack holds 1 to 50 plain items, up to 100,000 of each, and no other pack.
- Quantities are whole numbers. A request, a pledge or a transfer comes to at most 1,000,000,000 of any item, with its packs opened.

### Requests and overlaps
- A request has at most 200 lines, and a revision to an empty list withdraws it.
- A revision or a review that doesn't name the current revision in `replaces` gets 409. A revision that leaves out `overlaps` declares none.
- An overlap with neither part is two zeros in a filing or a revision, which keeps it. A null for a part gets 400.
- A review drops every overlap that's then two zeros, whether or not it named that one. It may send up to 100,000 entries, so that it can take all of a town's overlaps back and declare others.
- A town may declare an overlap before its village has filed, and nothing is removed or marked until the village does. If the village asks for less than the town included, the town's figure stands until it's revised.
- A village's need stays marked when its town has included its whole request for villages that ask for less, or haven't filed.

### Pledges and shipments
- Goods only enter a disaster by a shipment of a pledge, so those that nobody pledged can't be recorded.
- A pledge needs a line in the current revision, and goods that share some content with that line. All of a pack's contents count toward the place's needs, whichever line it was pledged against.
- A pledge outlasts a revision that drops or lowers its line. It may still be shipped, and what isn't needed arrives as surplus.
- Shipping a part of a pledge doesn't put off its lapse, and one that has lapsed or been withdrawn can't be renewed. A shipment that's sent just as its pledge lapses gets 409 if another pledge has been made in that town since the lapse.
- A shipment or a transfer never lapses. It's in transit until a receiver of the very place that it was sent to confirms what arrived, which may be nothing. That's done once, and only the agency can change the count. What didn't arrive is lost and is open again, and can't be shipped again under the same pledge.

### Transfers
- Surplus stays where it is until it's transferred. A town's only meets the village needs that the town included.
- A transfer needs no line, and outlasts revisions. A place may send goods that it needs itself, which reopens that need.
- A transfer gets 409 `more_than_held` if the sender holds too little of any of its contents, and otherwise `more_than_needed` if it's more than the destination can receive. Both go by the figures from before it's sent.
- Once a transfer is confirmed, only the agency may cancel it, and the sender's officers get 409 `already_confirmed`. A cancelled one still shows any `delivered`, which counts for nothing. Cancelling it again gets 200, for the sender's officers too, and confirming it gets 409 `transfer_cancelled`.
- Confirming or cancelling a transfer that isn't theirs to gets 404 for someone who can't see it, whatever their role, and 403 for someone who can.
- A cancellation, or a correction of a transfer's or a donor's delivery, gets 409 `already_sent_on` if a place would then hold less than nothing.

### Moving a village
- A move files no revision, and a move to the town that the village is in always gets 200.
- Any overlap in force brings `overlap_declared`, even one that's only `separate` or is two zeros. Reviews that were filed before there was `revision_needed` count as revisions.
- An earlier revision still shows its overlaps with a village that has since moved. They count for nothing, even if the village moves back.

### Pages and limits
- A page of the advisory has fewer towns than its `limit` only if it's the last, or if the next would take it past 200,000 entries, pledges, shipments, transfers from its places or transfers to them, counting those that were withdrawn or cancelled. A town has an entry for each place that has filed, each overlap, and each of the contents of every item or pack that a place asks for, has been pledged, has sent or has been sent.
- Each page of the advisory is read at one moment, its `as_of`, and so are the totals. Two pages may be from different moments, so a village that's moved between them may be on both or on neither.
- The totals may take up to 30 minutes, where any other call has 30 s. For ten towns with 199,500 each of pledges, shipments and transfers, a page has to come within 10 s, and the totals within 20 s.
- A write whose reply was over 1 MiB, as with thousands of overlaps, gets 409 `already_done` when it is repeated with its `Idempotency-Key`.
- Accounts have no quotas, and readers have no rate limit.
- Editing the database by hand isn't supported, so old rows need no check at startup.
