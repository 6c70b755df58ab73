# Notes

## Open questions
- **What does it take for "the rest" to cope?** Taken strictly: their capacity has to cover the present heat, without the tank. A chiller that is resting, tripped, without power or has a broken pump or valve doesn't count, so a refused request may be accepted a few minutes later.
- **Can a tower be taken out of service?** The spec's "machines" are read as the chillers. Towers are always available while there is power.
- **What happens below every chiller's minimum load?** The spec doesn't let a machine go without a replacement, so the plant doesn't cycle it on the tank. One keeps running at its minimum, and wastes what the tank can't take.

## Rules that must always hold
1. No chiller runs without proven water flow.
2. No chiller restarts before its rest time ends, whatever stopped it.
3. A running chiller isn't released until its replacement is carrying load. Only a trip or an outage stops it sooner.
4. A request to take a chiller out of service is refused if the rest couldn't cope, and a refused request changes nothing.
5. The plant chooses the cheapest combination that can carry the load.
6. Nothing runs in an outage, and afterward the chillers start one at a time.
7. The minutes of reserve are never overstated.
