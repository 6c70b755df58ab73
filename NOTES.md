# Notes

## Open questions
None.

## Rules that must always hold
These hold whatever a controller orders.

1. No chiller runs without proven water flow.
2. No chiller restarts before its rest time ends, whatever stopped it.
3. A running chiller isn't released until its replacement is carrying load, and those that go on carrying load could cover every heat of the last 60 seconds, plus 500 kW while the low tank alarm is on. Only a trip, a broken pump or an outage stops it sooner.
4. A request to take a chiller out of service is refused exactly when the rest have less capacity than the present heat, plus 500 kW while the low tank alarm is on. A refused request changes nothing.
5. Unless it's following an order, the plant chooses the cheapest combination that can carry the load, and a wavering choice can't keep it from reaching one.
6. Nothing runs in an outage, and afterward the compressors start one at a time.
7. The minutes of reserve are never overstated, and an empty tank never shows any.
8. Neither a wavering heat nor any orders can keep a chiller that's out of service running for ever, so long as the rest could cover the heat's peaks.
9. The plant never follows an order after its time has run out, or while the low tank alarm is on.
10. While an order is followed, no chiller outside it begins a start.
11. The plant never releases a chiller before its least run time is up, even one that's out of service. A trip, a broken pump or an outage isn't a release, and still stops it at once.
12. The least run time delays a release only until that time is up.

## Other rules
- "Cheapest" means the least electrical power once the chillers are loaded. It covers which machines run, and not how they split the load. A start has no price of its own.
- Running chillers each make their minimum, and then the same fraction of the rest of their range.
- Left to choose for itself below every minimum load, the plant keeps one chiller running at its minimum, and wastes what the tank can't take. Only after 60 s with no heat at all, and with no refill due, does the last one stop without a replacement.
- A chiller is "carrying load" once it has finished loading. It makes some cooling before that.
- Chillers are chosen afresh each second, from those in service that aren't tripped or resting. If they can't meet the demand, all of them run, unless an order is followed.
- A short order starts nothing to make up its shortfall, so the tank makes up what the running chillers can't. What it keeps is picked afresh each second, and never includes a chiller that's still loading. An order that covers the present heat isn't short, so it gives up nothing until it covers the last 60 s too.
- Who chooses in a second goes by the order's time as that second begins, and by the low tank alarm as it ends. So the plant takes over in the very second that raises the alarm.
- The chosen chillers open their valves and start their pumps together. When several are ready, the largest starts first.
- The chosen chillers have "taken over" when all of them are carrying load and their capacity is at least the highest heat of the last 60 simulated seconds, counting the one that's passing, plus 500 kW if that second ends with the low tank alarm on. Until then no chiller is released, even one that's out of service. While a short order is followed, the chillers that it keeps count along with the chosen ones.
- Only a heat under which a second passed is among those 60, whether or not the power was on. One that's overwritten sooner isn't, and nor is any time before the program began.
- The choice of chillers, their loads, the start of a waiting compressor, the minutes of reserve and service requests go by the present heat.
- A start begins when the valves begin to open. One that's no longer chosen, even because of an order, goes on as far as proven flow, in case the choice comes back, and is dropped once the chosen chillers have taken over. Its compressor only starts meanwhile if those that are carrying load fall short of the heat.
- A stop by a trip, a broken pump or an outage ends the least run time. What was left isn't owed later, and the next start takes the register's value afresh.
- A chiller that's held by its least run time makes at least its minimum, even with no heat, and what the tank can't take is wasted. It doesn't count toward the chosen chillers' taking over, unless a short order keeps it too.
- A release isn't saved up during the least run time. The chosen chillers have to have taken over in the second of the release itself.
- Tower fans follow the load at once, with no sequence or rest. Towers can't be broken or taken out of service.
- Running chillers top up the tank at up to 500 kW. Under 90%, the plant's own choice is for 500 kW more than the heat until it's full. Under 50%, the low tank alarm is on and every available chiller runs until it's back at 90%.
- Once the tank is spent, the supply warms by 1 °C for each 250 MJ that's missing, up to 60 °C. It's cooled again before the tank is refilled.
- The plant doesn't know of a broken pump or stuck valves until a start fails, after 30 s in that stage. Mending the fault doesn't give the start more time. A pump that breaks once flow is proven trips its chiller at once.
- A trip lasts until a caller resets it, even through an outage. Trips, faults and outages are never refused.
- "The rest" are the other chillers in service, ordered or not, without the tank. One that is resting, tripped, without power or has a broken pump or stuck valves doesn't count, even while it carries load, and nor does one that was mended too late to finish its start. So a refused request may be accepted a few minutes later.
- Putting a chiller back in service, or repeating the request for one that's already out, is never refused. An alarm that comes on later doesn't undo an accepted request.
- A running chiller that's taken out of service runs on until the rest have taken over and its least run time is up, and a short order is overruled for all that time. If the heat rises or another fails meanwhile, it runs for as long as they fall short. If they only lack the 500 kW for a low tank, it helps to refill the tank until the alarm is off. Only a caller can put it back in service.
- Registers in one write take effect in the order of their addresses. So the seconds that a write lets pass go by the old order and the old least run time, and don't come off a time that it sets.
- Each second adds to the electricity the power that input register 8 showed as that second began. Only the reading is rounded down.
- If the server is held up, the plant makes up the time afterward, unless a caller changes the speed first.
- A connection is closed after a header that isn't Modbus, or after 60 s of silence.
