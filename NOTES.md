# Notes

## Open questions
- **What does it take for "the rest" to cope?** Taken strictly: their capacity has to be enough without the tank. A chiller that is resting, tripped, without power or has a broken pump or valve doesn't count, and nor does one that was mended too late to finish its start. So a refused request may be accepted a few minutes later. Even a chiller that's carrying load with its valves stuck open is left out, though it could be counted.
- **Should a release wait for the lower heat to last?** It doesn't. One second without heat releases every chiller, and each then has to rest, which at 4800 kW takes the tank down to 11%. The alternative is a delay before each release.
- **Should "cheapest" include how the load is split?** It only covers which machines run. The best split could save up to about 3% more.
- **Can a tower be taken out of service?** The spec's "machines" are read as the chillers. Towers are always available while there is power.
- **What happens below every chiller's minimum load?** The spec doesn't let a machine go without a replacement, so the plant doesn't cycle it on the tank. One keeps running at its minimum, and wastes what the tank can't take. Only with no heat at all, and no refill due, does the last one stop without a replacement.

## Rules that must always hold
1. No chiller runs without proven water flow.
2. No chiller restarts before its rest time ends, whatever stopped it.
3. A running chiller isn't released until its replacement is carrying load. Only a trip or an outage stops it sooner.
4. A request to take a chiller out of service is refused exactly when the rest have less capacity than the present heat, plus 500 kW while the low tank alarm is on. A refused request changes nothing.
5. The plant chooses the cheapest combination that can carry the load, and a wavering choice can't keep it from reaching one.
6. Nothing runs in an outage, and afterward the compressors start one at a time.
7. The minutes of reserve are never overstated.

## Other rules
- "Cheapest" means the least electrical power once the chillers are loaded. A start has no price of its own.
- Running chillers each make their minimum, and then the same fraction of the rest of their range. The split isn't optimized.
- A chiller is "carrying load" once it has finished loading. It makes some cooling before that.
- Chillers are chosen afresh each second, from those in service that aren't tripped or resting. If they can't meet the demand, all of them run.
- The chosen chillers open their valves and start their pumps together. When several are ready, the largest starts first.
- A start that's no longer chosen goes on as far as proven flow, in case the choice comes back, and is dropped once the chosen chillers have taken over. Its compressor only starts meanwhile if those that are carrying load fall short of the heat.
- Tower fans follow the load at once, with no sequence or rest.
- Running chillers top up the tank at up to 500 kW. Under 90%, chillers are chosen for 500 kW more than the heat until it's full. Under 50%, the low tank alarm is on and every available chiller runs until it's back at 90%.
- Once the tank is spent, the supply warms by 1 °C for each 250 MJ that's missing, up to 60 °C. It's cooled again before the tank is refilled.
- The plant doesn't know of a broken pump or stuck valves until a start fails, after 30 s in that stage. Mending the fault doesn't give the start more time. A pump that breaks once flow is proven trips its chiller at once.
- A trip lasts until a caller resets it, even through an outage. Trips, faults and outages are never refused.
- Putting a chiller back in service, or repeating the request for one that's already out, is never refused. An alarm that comes on later doesn't undo an accepted request.
- A running chiller that's taken out of service runs on until the rest have taken over. If the heat rises or another fails meanwhile, it runs for as long as they fall short. Only a caller can put it back in service.
- If the server is held up, the plant makes up the time afterward, unless a caller changes the speed first.
- A connection is closed after a header that isn't Modbus, or after 60 s of silence.
