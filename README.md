# Chiller Plant Sequencer

A simulated data center cooling plant that you can mistreat over Modbus TCP. You set the heat and the weather, cut the power and break things. The plant picks the cheapest of its four chillers and three towers, starts them in order, and draws on a cold water tank meanwhile. Or your own controller can order the chillers, and compare its electricity and starts with the plant's.

    stet build
    tmp/main --listen 127.0.0.1:5020 --speed 0

Then, in another terminal, watch it ride through an outage:

    python3 demo/outage.py 5020

`--speed` is the simulated seconds for each real one, and is 1 if you leave it out. At 0, time passes only when you write to holding register 3, so a test repeats exactly. At other speeds, while the server keeps up, the clock moves in steps of at most a hundredth of the speed, rounded up: 1 s up to speed 100, and 36 s at speed 3600. Nothing is saved: each run begins with a full tank and every chiller off and rested. Modbus has no sign-in, so anyone who can reach the port controls the plant.

## The plant

| Chiller | Capacity | Minimum | Loads in | Rest | Pumps | Compressor kW at a fraction x of capacity | Per °C |
|-|-|-|-|-|-|-|-|
| 1, centrifugal | 2000 kW | 600 kW | 180 s | 900 s | 40 kW | 310 (0.18 + 0.33x + 0.49x²) | 2.2% |
| 2, magnetic | 1400 kW | 280 kW | 60 s | 300 s | 30 kW | 240 (0.07 + 0.28x + 0.65x²) | 3.2% |
| 3, screw | 1000 kW | 250 kW | 120 s | 600 s | 18 kW | 175 (0.16 + 0.54x + 0.30x²) | 2.0% |
| 4, scroll | 500 kW | 50 kW | 30 s | 180 s | 10 kW | 105 (0.04 + 0.86x + 0.10x²) | 1.6% |

The curves are for condenser water at 30 °C, and the last column is what each degree adds or saves. The towers serve 2500, 1600 and 900 kW of cooling, with fans of 30, 18 and 8 kW. Their water is 2 °C above the wet bulb when idle and 10 °C above it at full load, but never under 15 °C. The tank holds 1000 kWh, and keeps the supply at 7 °C until it's spent.

A start opens the valves (20 s), runs the condenser pump (5 s), adds the chilled water pump, proves flow (10 s), and then starts the compressor. A chiller is released only once the chosen ones, and any that a short order keeps, are carrying load and could cover every heat of the last 60 s, so a brief dip in the heat stops nothing. While the low tank alarm is on, they need 500 kW more than that. After a stop, the pumps run on for 30 s before the valves close. After an outage nothing starts for 15 s. Compressors always start at least 30 s apart.

## Ordering chillers

Your own controller can choose the chillers, by writing an order and a time to holding registers 5 and 6. While time is left, the chosen chillers are exactly the ordered ones that are available: they have power, are in service, and aren't tripped or resting. They needn't be the cheapest, or cover the heat, and they start and stop by the usual rules. If the controller dies, the time runs out and the plant chooses again. A time of 0 hands control back at once.

An order's time must outlast one step of the clock plus your controller's delay between renewals, both in simulated seconds. At speed 3600, a controller that renews every 10 ms needs more than 36 + 36 s. Allow for hold-ups too, since the server makes up lost time at once.

An order is *short* when its available chillers have less capacity than the present heat. In each second that a short order is followed and all the chosen chillers are carrying load, the plant looks at the others that are carrying load. It keeps the combination of least capacity that, with the chosen ones, covers the highest heat of the last 60 s, whatever their least run times. It releases every other running chiller whose least run time is up, and drops every other start. If there's no such combination, it gives up nothing. A kept chiller isn't chosen, so it isn't in input register 14, and the order is still short.

The plant overrules an order, and chooses for itself:
- while the low tank alarm is on;
- while a chiller that's out of service is still running and the order is short.

An overruled order stands, its time runs on, and it's followed again as soon as neither reason holds.

## The least run time

Against short cycling, write a least run time to holding register 7. Each compressor takes that value as it starts, and isn't released until the second that brings its time to 0, whoever is choosing and even if it's taken out of service. Input register N08 counts the time down. A later write changes no run that's under way, and a start that hasn't reached the compressor can still be dropped. A trip, a broken pump or an outage still stops a chiller at once.

A chiller that's held by its least run time isn't thereby chosen. It shares the load, holds up no other chiller's release, and carries on with no new start if it's chosen again.

## Two things to watch for

- **A chiller that you didn't order may start first.** A start that's under way may reach its compressor ahead of the ordered ones while cooling is short. It then counts in the meters, and runs out any least run time. A fresh server begins to start chiller 1 in its first second, so to avoid that, begin at speed 0 and give your order first.
- **Don't reset every trip at once.** The plant only passes over a broken chiller while it's tripped. A controller that resets every trip at once, or writes 0 to coil N00 on every scan, can keep the plant retrying that chiller. Meanwhile sound ones may never start, and one that's out of service may run on.

## Register map

Addresses count from 0. Functions 1 to 6, 15 and 16 are served, for any unit id. N is a chiller's number, so N03 is 203 for chiller 2. Temperatures are signed, in tenths of a °C.

| Holding register | | Range | At first |
|-|-|-|-|
| 0 | The building's heat, kW | 0 to 6000 | 1800 |
| 1 | Outdoor temperature | -400 to 550 | 250 |
| 2 | Relative humidity, % | 0 to 100 | 50 |
| 3 | Write to let that many seconds pass at once. Reads as 0 | 0 to 3600 | |
| 4 | Speed | 0 to 3600 | `--speed` |
| 5 | The order: the chillers that your controller wants. Bit 0 is chiller 1 | 0 to 15 | 0 |
| 6 | The order's time left, in simulated seconds. It counts down to 0, even in an outage | 0 to 65535 | 0 |
| 7 | The least run time, in simulated seconds, for compressors that start from now on | 0 to 3600 | 0 |

| Coil | |
|-|-|
| 0 | Mains power. Write 0 for an outage |
| N00 | Tripped. Write 1 to trip the chiller, and 0 to reset it |
| N01 | A pump is broken |
| N02 | The valves are stuck where they are |
| N03 | Out of service. Writing 1 is refused with exception 4 if the rest couldn't cover the heat, plus 500 kW while the low tank alarm is on |

| Input register | |
|-|-|
| 0, 1, 2, 3 | Supply, return, condenser water and wet-bulb temperatures |
| 4 | Minutes of reserve: how long the tank alone could carry the heat. 0 while the empty tank alarm is on, and otherwise 65535 if there's no heat |
| 5 | Minutes that the tank could cover the present shortfall. 0 while the empty tank alarm is on, and otherwise 65535 if there's none |
| 6 | Tank charge, tenths of a percent |
| 7 | Cooling being made, kW |
| 8, 9, 10, 11 | Power in all, and for compressors, pumps and fans, tenths of a kW |
| 12 | The demand that the plant's own choice is for: the heat plus any refill, kW |
| 13 | The capacity of the chillers that could be chosen now, kW |
| 14, 15 | The chosen and the running chillers. Bit 0 is chiller 1 |
| 16 | The running towers. Bit 0 is the largest |
| 17, 18 | Simulated seconds, high word first |
| 19 | Who's choosing: 0 the order has no time left, 1 it's followed, 2 it's overruled for the low tank, 3 it's overruled for service alone |
| 20 | The chillers that the plant would choose for itself |
| 21, 22 | Electricity used since the program began, tenths of a kWh, high word first, rolling over to 0 |
| N00 | Stage: 0 off, 1 opening valves, 2 starting the condenser pump, 3 proving flow or waiting its turn, 4 loading, 5 carrying load, 6 pump run-on, 7 closing valves |
| N01 | Load, kW |
| N02 | Compressor power, tenths of a kW |
| N03 | Seconds of rest left |
| N04 | Trip: 0 none, 1 no flow, 2 the valves didn't open, 3 by a caller |
| N05, N06 | Capacity and minimum load, kW |
| N07 | Starts of the compressor since the program began, rolling over to 0 |
| N08 | Seconds of the least run time left. 0 while the compressor isn't running |

| Discrete input | |
|-|-|
| 0 to 4 | Alarms: outage, a chiller is tripped, too little capacity for the heat, low tank, empty tank |
| 5 | Alarm: the order has time left and is short, whether or not it's overruled |
| N00 to N04 | Valves open, condenser pump on, chilled water pump on, flow proven, compressor running |

Exceptions 1, 2 and 3 are for a bad function, address and value. A request that gets any exception changes nothing, and all the values in one read come from the same instant. [NOTES.md](NOTES.md) has the finer rules.

## What's proved and what's tested

Proved, for every state that the plant can be in, and whatever is ordered:
- **Flow.** A chiller runs only after 10 s of unbroken flow, which takes fully open valves and both pumps working. Valves take at least 20 s to open from shut, and no pump runs unless they're fully open.
- **Rest.** Every stop leaves a full rest, only passing time shortens it, and no chiller starts until it's over.
- **Handover.** A chiller is carrying load only once it has run for its whole loading time. A running chiller is released exactly when it isn't chosen, its own least run time is up, and the chosen ones have taken over. That means that they're all carrying load, and have the capacity for the highest heat of the last 60 simulated seconds, plus 500 kW if the second ends with the low tank alarm on. The chillers that a short order keeps count as chosen here. Just after a release, the plant's cooling still covers the heat. Nothing else stops a chiller but an outage, or its own trip or broken pump.
- **Least run time.** A compressor takes the value of holding register 7 as it starts, and input register N08 shows what's left. Each later second takes one off, down to 0, and nothing else changes it but a stop, which clears it. No chiller is released before the second that brings its time to 0. From that second on the time delays nothing, and it never counts in another chiller's release.
- **Starts finish.** However the heat, the weather and the order waver, there comes a second in which every chosen chiller is carrying load. And a chiller that's out of service is released in the end, if the available chillers could cover each second's heat. Both hold so long as callers leave the coils alone. How soon either happens is only tested.
- **Service.** A request to take a chiller out of service is refused exactly when the rest, counted as NOTES.md says, have less capacity than the heat, plus 500 kW while the low tank alarm is on. That alarm is on whenever the tank is under 50%, and off from 90%. One that's out of service never starts, and nor do its valves or pumps. One that counted among the rest never trips unless a caller trips or breaks it.
- **Switches.** Only a write to its own coil cuts or restores the power, breaks or mends something, resets a trip, or moves a chiller into or out of service. Writing the value that a coil already has changes nothing.
- **Outages.** No pump, compressor or fan runs in an outage, no start begins for 15 s after it, and compressors start one at a time, at least 30 s apart.
- **The choice.** The plant's own choice, in input register 20, is the cheapest combination of available chillers that covers the heat plus the tank's refill, in the present weather. If none covers that, it's all of them. The running towers are the cheapest that could serve the load. The prices behind both are only tested, against a separate model, and the wet bulb against a chart.
- **Which chillers start.** Once the 15 s after an outage are over, an available chiller that's off begins its start exactly when it's chosen. A compressor only starts if it's chosen, or if those carrying load fall short of the heat. An available chiller's start is dropped exactly when it isn't chosen and the chosen ones have taken over.
- **Orders.** An order is followed exactly while it has time left and neither reason to overrule it holds, and input register 19 and alarm 5 read as described above. The chosen chillers are then exactly its available ones, and otherwise they're the plant's own choice. A second that begins with no time left, or ends with the low tank alarm on, goes by the plant's own choice. While an order is followed, no chiller outside it begins a start, though one that had already begun may go on and run. Each second takes one off the time, down to 0, and only a write changes the order.
- **Short orders.** While one is followed, the plant keeps exactly the chillers described above. So once the chosen chillers are carrying load, and all those carrying load cover the last 60 s, no other start goes on. And once every least run time is up too, no other chiller runs that the heat would be covered without.
- **Meters.** Each second adds to the electricity exactly what input register 8 showed as it began, and only the reading is rounded down. A chiller's count of starts goes up by one exactly when its compressor starts. Nothing else changes either. That register 8 shows the right power is only tested.
- **Loads.** A running chiller's load is between its minimum and its capacity.
- **Reserve.** Input registers 4 and 5 show the tank's minutes, rounded down. Unless the heat rises, the supply gets no warmer for the minutes in register 4, whatever the chillers do. Both read 0 whenever the empty tank alarm is on, which is exactly when the tank holds nothing. The tank never gains more than the chillers' surplus.
- **Time and writes.** A step of any length, and each beat of the clock, is just that many single seconds. A write that's accepted does what it asks and nothing else, with its seconds passing under the new heat and weather, and the old order and least run time. Every value in a holding register's range is accepted.
- **Numbers.** No number in this project's code overflows, and every reading fits its register. The simulated seconds, the electricity and the counts of starts roll over to 0.

The proofs stop at the functions that read and write coils and registers, and at one beat of the clock. Of the Modbus code, they only say that a request reads or changes the plant at most once, that a read changes nothing, and that a reply fits in a frame. They take the equipment's figures from the code's own tables. They also assume that every weather has a wet bulb in range, which is checked at run time, and tested for every weather.

Only tested:
- The values that the program begins with, such as a least run time of 0 and meters at 0.
- That the equipment's figures are those above, that starts take no longer than they should, that the largest goes first, and the pumps' run-on.
- That the plant settles and recovers, even after chillers have left service or a controller has died, and how fast the tank refills.
- That a chiller which doesn't count among the rest, because it was mended too late to finish its start, really would trip.
- The readings and alarms that aren't named above, including those that show each chiller's stage, flow, load and rest. Also when the low tank alarm is on between 50% and 90%.
- That the clock keeps time at each speed, in steps of the size above, and catches up when it's late.
- The rest of Modbus: frames, timeouts, which address means what, that a request reaches the right function, and that a refused write of several values is undone.

Three tests mistreat the plant at random, with and without orders and least run times, while they check the rules, and that the readings agree, from the registers. A fourth does so under short orders, and works out for itself what each should keep. Another compares the server's coils with a plain model.

## The code

`chiller` is one machine's sequence, `sequencer` coordinates the four, and `planner`, `power` and `sharing` choose and price them. `operating_point` is the towers and the power at one instant. `plant` joins those with `water`, `weather`, `recent_heat`, `order` and `energy`, and `rules` states what's proved of it. `coils`, `holding_registers` and `inputs` are the register map, which `talk` serves in the format of `modbus`. `simulation` holds the shared plant and its clock.
