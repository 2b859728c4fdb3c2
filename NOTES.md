# Notes

## Open questions
SPEC.md is a brief, so these were decided without the owner.

- **Where is an included need counted?** In the town's row, since the town has taken it on. The village's row still shows what it asked for and received. Nothing records how a town hands goods on, so the service doesn't guess which village has been served.
- **What is counted while an overlap is in doubt?** Only a declared overlap is removed. An undeclared one is counted in both places and marked, because sending too much is safer than sending too little.
- **When is a pledge stale?** A fixed time after it's made, which the agency sets for each disaster: 72 hours unless it says otherwise. Shipping a part doesn't extend it.
- **Does a shipment go stale?** No. It stays in transit, and its need stays unmet, until someone confirms what arrived, which may be nothing.
- **What about goods that nobody pledged?** They can't be recorded. A delivery is always of a shipment, and a shipment of a pledge.
- **Who may read the advisory?** Anyone, since the service is there to publish it. It names no donor or officer.

## Rules that must always hold
1. A need that is included in a town's request is counted once in every total, and no need is dropped.
2. A revised request replaces the earlier one, and keeps its deliveries.
3. A pledge never counts as delivered. Only what a receiver confirms does, and it counts once.
4. When a pledge lapses, its unshipped part is an open need again, and its shipped part still counts.
5. A family pack counts as exactly its contents.
6. An overlap that may be counted wrongly is marked for review.
7. Nobody but the agency speaks for another place or another donor.
