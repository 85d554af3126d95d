# Notes

## Open questions
- **Does the wash limit count the first wash?** We say yes. A limit of 3 is one wash and two rewashes.
- **Can an inspector's mistake be corrected?** We say no, since a batch is divided only once per wash. So the inspector enters all three counts, and they have to add up.
- **What is "tightest"?** We say the fewest pairs to spare, and not the smallest share of the order. An order that's already filled goes last, since no loss can hurt it.

## Rules that always hold

### The pairs
1. An order's passed, spoiled and unfinished pairs add up to the number received, and each of those figures is what its batches add up to.
2. No batch goes back beyond its order's wash limit, even if the limit is changed later.
3. A batch is divided only once, and only after its wash, even if two inspectors submit together. What was recorded is never changed.
4. Dividing a batch accounts for every pair in it.
5. Pairs that are sent back form one new batch, which carries their wash count.
6. An order can take as many more losses as it has pairs that aren't spoiled, less the number required. When that falls below zero, everyone is warned that it can't be filled.
7. The tightest orders come first.

### The people
| | Sees the orders and batches | Enters and changes orders | Starts and finishes washes | Divides batches | Invites people and gives out roles |
|-|-|-|-|-|-|
| Newcomer | | | | | |
| Washer | yes | | yes | | |
| Inspector | yes | | | yes | |
| Planner | yes | yes | | | |
| Manager | yes | yes | yes | yes | yes |

8. Anyone can create an account, but they're a newcomer, and see nothing of the laundry until a manager gives them a role.
9. Work is recorded under the name of whoever did it.
10. Only managers see email addresses.
