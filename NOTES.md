# Notes

## Open questions
SPEC.md is a brief, so these were decided without the owner.

- **Must the totals come within 10 s, as a page does?** They keep their 30 minutes, since they add up every pledge, shipment and transfer in the disaster. For ten towns with 199,500 of each they take 7 to 15 s on four cores, so they don't always meet the 10 s that the ticket's cases give each call. Being sure of that would take running sums that every write keeps up.
- **Where is an included need counted?** In the town's row, since the town has taken it on. The village's row still shows what it asked for and received, and is `waiting` until goods are confirmed there.
- **What is counted while an overlap is in doubt?** Only a declared overlap is removed. An undeclared one is counted in both places and marked, because sending too much is safer than sending too little.
- **When is a pledge stale?** A fixed time after it's made, which the agency sets for each disaster: 72 hours unless it says otherwise. Shipping a part doesn't extend it.
- **Does a shipment go stale?** No. It stays in transit, and its need stays unmet, until someone confirms what arrived, which may be nothing.
- **What about goods that nobody pledged?** They can't be recorded. Goods only enter a disaster by a shipment, and a shipment is of a pledge.
- **Who may read the advisory?** Anyone, since the service is there to publish it. It names no donor or officer.
- **May a filing or a revision have an overlap with neither part?** Yes, and it's two zeros. The 400 for such an entry was read as being for reviews alone.

## Rules that must always hold
1. A need that is included in a town's request is counted once in every total, in the largest city too, and no need is dropped.
2. A revised request replaces the earlier one, and keeps its deliveries. Every revision stays as it was filed.
3. A pledge never counts as delivered. Only what a receiver confirms does, and it counts once.
4. When a pledge lapses, its unshipped part is an open need again, and its shipped part still counts.
5. A family pack counts as exactly its contents.
6. An overlap that may be counted wrongly is marked for review.
7. Nobody but the agency speaks for another place or another donor.
8. Only a pledge's donor, the people of its place and the agency can tell who made it.
9. The rows of a town's places add up to its total, and the towns' totals to the disaster's.
10. Once a token has been revoked or replaced, no transaction that begins afterward saves anything for it.
11. While every town is within the limit that README.md gives, nothing that has been filed stops the advisory, the totals, a pledge or a transfer, however often it was revised or reviewed. Earlier revisions don't slow a call about what's in force.
12. The `lines` and `overlaps` that a request's current revision shows are accepted again as they are.
13. Moving goods never makes more. In a disaster's totals, `received` is `delivered` plus `surplus` plus what transfers have on the road or have lost.
14. No place ever holds less than nothing, even when callers race.
15. Goods that are still on the road never count as delivered, or end a village's `waiting`.
16. A transfer is shown only to its two places' people and the agency.
17. A move loses nothing that the village has asked for, been promised, received or sent.
18. At any moment a village is in just one town, the same in every disaster and every list, even when callers race.
19. A village doesn't leave a town that has included some of its need since the town last sent its lines, in any disaster.
20. A review changes only the figures that it gives.
21. A write that's repeated within a day with its key is done once, on every route.
22. A token is never stored.

## Other rules
The owner has settled the first seven.
- Accounts have no quotas, and readers have no rate limit.
- A village's need stays marked when its town has included its whole request for villages that ask for less, or haven't filed.
- Editing the database by hand isn't supported, so old rows need no check at startup.
- Pledges in one town may take turns, so long as two donors never take the same need.
- The limit on a town names 200,000 each of requests, lines, pledges, shipments and transfers. Nothing is refused for passing it, not even a move, and what was served before it named shipments or transfers stays served.
- Confirming or cancelling a transfer that isn't theirs to gets 404 for someone who can't see it, whatever their role, and 403 for someone who can.
- A confirmed transfer that the agency cancels still shows its `delivered`, which counts for nothing. Cancelling it again gets 200, for the sender's officers too.
- A place has one request in each disaster. A revision gives the whole need since the disaster began, including what has been delivered, and an empty list withdraws it.
- A revision that leaves out `overlaps` declares none. One that doesn't name the current revision in `replaces` gets 409.
- A town may declare an overlap before its village has filed. Nothing is removed or marked until the village does.
- If a village comes to ask for less than its town included, the town's figure stands until it's revised.
- Overlaps that are sent as packs are kept as their contents. A review changes them item by item, and drops any that's then two zeros, whether or not it named that one. A null for a part gets 400.
- A pledge needs a line in the current revision, and goods that share some content with that line. It gets 409 if it's for more than the place could use, rounded up to a whole pack. All of a pack's contents count toward the place's needs, whichever line it was pledged against.
- A pledge outlasts a revision that drops or lowers its line. It may still be shipped, and what isn't needed arrives as surplus.
- A pledge that has lapsed or been withdrawn can't be shipped or renewed. The donor makes a new one. A shipment that's sent just as its pledge lapses gets 409 if another pledge has been made in that town since the lapse.
- A shipment is confirmed once, by a receiver of the very place that it was pledged to. Only the agency can change that count. What didn't arrive is open again, and can't be shipped again under the same pledge.
- Surplus stays where it is until it's transferred. A town's only meets the village needs that the town included.
- A transfer is between any two different requests of one disaster. It needs no line, never lapses, and outlasts revisions. A place may send goods that it needs itself, which reopens that need.
- A transfer gets 409 `more_than_held` if the sender holds too little of any of its contents, and otherwise `more_than_needed` if it's more than the destination's `can_receive`, rounded up to a whole pack by whichever content allows the most. Both go by the figures from before it's sent.
- A transfer is confirmed as a shipment is, and what didn't arrive is lost. The sender's officers may cancel it until then, and get 409 `already_confirmed` afterward. The agency may at any time. Confirming a cancelled one gets 409 `transfer_cancelled`.
- A cancellation, or a correction of a transfer's or a donor's delivery, gets 409 `already_sent_on` if a place would then hold less than nothing.
- A name can't begin or end with a space of any kind.
- The agency may move a village to another town, which files no revision. It gets 409 `overlap_declared` while its town's current revision in any disaster names it, even as `separate` or with two zeros. Reviews that were filed before there was `revision_needed` count as revisions. Moving it to the town that it's in always gets 200.
- An earlier revision still shows its overlaps with a village that has since moved. They count for nothing, even if the village moves back.
- Apart from a village's town, disasters, places, items and packs can't be changed or removed, and nor can an account's role or place. Names are unique without regard to case or to how an accent was typed, among disasters, among towns and among one town's villages.
- A pack holds 1 to 50 plain items, up to 100,000 of each, and no other pack.
- Quantities are whole numbers. A request, a pledge or a transfer comes to at most 1,000,000,000 of any item, with its packs opened. A request has at most 200 lines, and 50,000 overlaps with its packs opened. A review may send up to 100,000 entries, so that it can take them all back and declare others.
- A page of the advisory has fewer than ten towns only if it's the last, or if the next would take it past 200,000 entries, pledges, shipments, transfers from its places or transfers to them, counting those that were withdrawn or cancelled. A town has an entry for each place that has filed, each overlap, and each of the contents of every item or pack that a place asks for, has been pledged, has sent or has been sent.
- A write whose reply was over 1 MiB, as with thousands of overlaps, gets 409 `already_done` when it is repeated with its `Idempotency-Key`.
- The totals may take up to 30 minutes, where any other call has 30 s.
- Each page of the advisory is read at one moment, its `as_of`, and so are the totals. Two pages may be from different moments, so a village that's moved between them may be on both or on neither.
