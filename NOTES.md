# Notes

## Open questions
- **Does a family with two children in a car pay twice?** The spec divides a trip "among the
  families who used it", so each family pays one equal share, however many of its children rode.
- **Are two cars on one school run one trip or two?** Two. Each is divided among the families in
  that car, so nobody pays for a car that their children weren't in.
- **When is a second car "necessary"?** When the family furthest behind can't seat everyone. But a
  car stays home if the other chosen cars have room for its riders, since it would spare nobody a
  drive. So two small cars may go while a van that's ahead rests, and a lone small car among vans
  can stay behind until there's a run that it fits.
- **May there be a third car?** Yes. No child is left without a ride while a free car stays home.

## Rules that must always hold
1. Our credits and debts add up to exactly zero.
2. We're never charged for a trip that our children missed.
3. No car is given more children than it has seats.
4. Nobody is asked to drive when they can't, or to drive two cars at once.
5. Every child who needs a ride gets one seat or is named, and is named only if no seat is left.
6. The families furthest behind drive first, and no car goes that could stay home.
