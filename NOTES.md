# Notes

## Open questions
- **Is the back room part of "the shelf"?** We assume so. A count has to include every unit of that date in the store, since deliveries and sales don't say where goods are.
- **What if a stocker finds goods of a batch that was confirmed gone?** The spec says that it stays gone unless goods are returned. So the count is refused, and the reply says to record a return first.
- **What about goods in a trolley during a count?** We take a unit to leave the shelf when it's scanned. One that's picked up before a count and scanned after it is taken off twice, so count when the aisle's shoppers have paid.
- **Can staff record things late?** No. A delivery, a return, waste or a check counts from when it's received here, so a delivery has to be recorded before its goods go on sale. Only a sale can say when it happened.
- **How likely is "likely waste"?** The spec only says that shoppers often reach for the freshest. We guess two thirds of the way from the least to the most, and value that at cost. The guess only orders a list, and never keeps anything off it.

## Rules that must always hold
1. A batch that could still be on the shelf at its last selling date is on a check list, and stays there until it can't be.
2. There's never more of a batch on the shelf than its upper limit, whichever packages shoppers took, and even if some were stolen.
3. A batch's lower limit never exceeds its upper limit, and both are whole units.
4. A batch confirmed gone stays gone unless goods are returned.
5. No sale is taken off twice, even if it's sent again, or arrives after a count that already missed its goods.
6. A list has the most likely waste first.
7. Only those whose job it is can change the records.
