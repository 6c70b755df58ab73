# Notes

## Open questions
None.

## Rules that must always hold
These hold whatever a controller orders. README.md explains the terms, and each rule names its file in src/rules/.

1. **Flow** (flow.stet). A chiller runs only after 10 s of unbroken flow, which takes fully open valves and both pumps working. Valves take at least 20 s to open from shut, and no pump runs unless they're fully open.
2. **Rest** (rest.stet). No chiller restarts before its rest time ends. Every stop leaves a full rest, whatever caused it, and only passing time shortens it.
3. **Handover** (handover.stet). A running chiller is released exactly when it's outside the target, it isn't held, and the target has taken over. The *target* is the chosen chillers, and any that a short order keeps. It has *taken over* when all of it is carrying load and has the *needed capacity*. That's the highest heat of the last 60 simulated seconds, counting the one that's passing, plus 500 kW if that second ends with the low tank alarm on. So a release never leaves the building short. Nothing else stops a chiller but an outage, or its own trip or broken pump, and those stop it at once, even if it's held.
4. **Least run time** (least_run_time.stet). The least run time delays a release until that time is up and no longer, even for a chiller that's out of service.
5. **Service** (service.stet). A request to take a chiller out of service is refused exactly when the rest have less capacity than the present heat, plus 500 kW while the low tank alarm is on. A refused request changes nothing.
6. **Leaving service** (leaving.stet). Neither a wavering heat nor any orders can leave a chiller that's out of service running for ever, so long as the available chillers could cover the heat's peaks.
7. **The choice** (choice.stet). Unless it's following an order, the plant chooses the cheapest combination that can carry the load. However the choice wavers, there comes a second in which every chosen chiller is carrying load.
8. **Orders** (orders.stet). The plant never follows an order after its time has run out, or while the low tank alarm is on. While one is followed, no chiller outside it begins a start.
9. **Outages** (outages.stet). No pump, compressor or fan runs in an outage, and no start begins for 15 s after it. Compressors always start one at a time, at least 30 s apart.
10. **Reserve** (reserve.stet). The minutes of reserve are never overstated: unless the heat rises, the supply gets no warmer for that long, whatever the chillers do. An empty tank never shows any, and the tank never gains more than the chillers' surplus.

## Other rules

### Choosing and sharing the load
- "Cheapest" means the least electrical power once the chillers are loaded. It covers which machines run, and not how they split the load. A start has no price of its own.
- Running chillers each make their minimum, and then the same fraction of the rest of their range. They make their minimum even with no heat, and what the tank can't take is wasted.
- Left to choose for itself below every minimum load, the plant runs one chiller at its minimum. Only after 60 s with no heat at all, and with no refill due, does the last one stop without a replacement.
- Tower fans follow the load at once, with no sequence or rest. Towers can't be broken or taken out of service.
- Once the tank is spent, the supply warms by 1 °C for each 250 MJ that's missing, up to 60 °C. It's cooled again before the tank is refilled.

### Starts and releases
- A start begins when the valves begin to open. Outside the wait after an outage, an available chiller that's off begins one exactly when it's chosen. So the chosen chillers open their valves and start their pumps together. When several are ready, the largest compressor starts first.
- If an available chiller is no longer chosen, even because of an order, its start goes on as far as proven flow, in case the choice comes back. The start is dropped exactly when the target has taken over. Its compressor only starts meanwhile if those that are carrying load fall short of the present heat.
- Only taking over, and what a short order keeps, go by the last 60 seconds, and all else goes by the present heat. A heat is among those 60 only if a second passed under it, whether or not the power was on. One that's overwritten sooner isn't, and nor is any time before the program began.
- A release isn't saved up while a chiller is held. The target has to have taken over in the second of the release itself, and being held doesn't put a chiller in the target.
- A stop by a trip, a broken pump or an outage ends the least run time. What was left isn't owed later, and the next start takes the register's value afresh.

### Orders
- Who chooses in a second goes by the order's time as that second begins, and by the low tank alarm as it ends. So the plant takes over in the very second that raises the alarm. Only a write changes which chillers are ordered.
- A short order starts nothing to make up its shortfall, so the tank makes up what the running chillers can't. What it keeps is picked afresh each second, whatever the least run times, and never includes a chiller that's still loading.
- An order that covers the present heat isn't short, so it gives up nothing until it covers the last 60 s too.

### Faults and coils
- Only a write to its own coil cuts or restores the power, breaks or mends something, resets a trip, or moves a chiller into or out of service. Writing the value that a coil already has changes nothing.
- Trips, faults and outages are never refused. A trip lasts even through an outage, and shows its first cause until it's reset.
- The plant doesn't know of a broken pump or stuck valves until a start fails, after 30 s in that stage. Mending the fault doesn't give the start more time. A pump that breaks once flow is proven trips its chiller at once.

### Service
- "The rest" are the other available chillers, ordered or not, without the tank. One that has a broken pump or stuck valves doesn't count, even while it carries load, and nor does one that was mended too late to finish its start. So a refused request may be accepted a few minutes later. One that counts never trips unless a caller trips or breaks it.
- Putting a chiller back in service, or repeating the request for one that's already out, is never refused. An alarm that comes on later doesn't undo an accepted request.
- A chiller that's out of service never starts, and nor do its valves or pumps. One that's running is released only by rule 3. So if the heat rises or another fails meanwhile, it runs for as long as the rest fall short. If they only lack the 500 kW for a low tank, it helps to refill the tank until the alarm is off.

### Time, meters and connections
- Registers in one write take effect in the order of their addresses. So the seconds that a write lets pass go by its new heat and weather, but by the old order and the old least run time, and don't come off a time that it sets.
- Each second adds to the electricity the power that input register 8 showed as that second began, and only the reading is rounded down. A count of starts goes up exactly when its compressor starts. Nothing else changes either meter.
- If the server is held up, the plant makes up the time afterward, unless a caller changes the speed first.
- A connection is closed after a header that isn't Modbus, or after 60 s of silence.
