# Chiller Plant Sequencer

This is a simulated data center cooling plant that you can mistreat over Modbus TCP while you test your controls. You set the building's heat and the weather, cut the power and break things. The plant chooses the cheapest of its four chillers, which are the machines that cool the building's water. It starts them in order, and draws on a cold water tank meanwhile. Your own controller can also choose the chillers, and compare its electricity and starts with the plant's.

## Running it

Build the server, and start it with its clock paused:

    stet build
    tmp/main --listen 127.0.0.1:5020 --speed 0

Then, in another terminal, watch it ride through a five-minute outage:

    python3 demo/outage.py 5020

Each line shows the simulated time, the electrical power, the tank's charge, its minutes of reserve, and what each of the four chillers is doing. These are some of the lines:

      3600s  311.0 kW  tank 100.0%  33 min  carrying 1800  -              -              -
    power off
      3900s    0.0 kW  tank  85.0%  28 min  rest 600s      -              -              -
    power on
      3920s    0.0 kW  tank  84.0%  28 min  rest 580s      valves         valves         -
      3960s   99.6 kW  tank  82.0%  27 min  rest 540s      loading 448    proving        -
      4220s  427.6 kW  tank  83.5%  27 min  rest 280s      carrying 1340  carrying 960   -
      5540s  311.0 kW  tank 100.0%  33 min  carrying 1800  rest 167s      -              -

At first chiller 1 carries the whole heat of 1800 kW. The outage stops it, and the tank cools the building. When the power is back, chiller 1 still has to rest, so chillers 2 and 3 start in turn, and make 500 kW extra to refill the tank. In the end chiller 1 runs alone again, since that's the cheapest.

`--speed` is the simulated seconds for each real one, and is 1 if you leave it out. At 0, time passes only when you write to holding register 3, so a test repeats exactly. At other speeds, while the server keeps up, the clock moves in steps of at most a hundredth of the speed, rounded up. That's 1 s up to speed 100, and 36 s at speed 3600. The program exits with code 2 for a bad or missing option, and with 1 if it can't listen at the address.

Nothing is saved, so each run begins with a full tank and every chiller off and rested. Modbus has no sign-in, so anyone who can reach the port controls the plant.

## The plant

| Chiller | Capacity | Minimum | Loads in | Rest | Pumps | Compressor kW at a fraction x of capacity | Per °C |
|-|-|-|-|-|-|-|-|
| 1, centrifugal | 2000 kW | 600 kW | 180 s | 900 s | 40 kW | 310 (0.18 + 0.33x + 0.49x²) | 2.2% |
| 2, magnetic | 1400 kW | 280 kW | 60 s | 300 s | 30 kW | 240 (0.07 + 0.28x + 0.65x²) | 3.2% |
| 3, screw | 1000 kW | 250 kW | 120 s | 600 s | 18 kW | 175 (0.16 + 0.54x + 0.30x²) | 2.0% |
| 4, scroll | 500 kW | 50 kW | 30 s | 180 s | 10 kW | 105 (0.04 + 0.86x + 0.10x²) | 1.6% |

The curves are for condenser water at 30 °C, and the last column is what each degree adds or saves. Three cooling towers make that water. They serve 2500, 1600 and 900 kW of cooling, with fans of 30, 18 and 8 kW, and the cheapest that can serve the load run. Their water is 2 °C above the wet bulb when idle and 10 °C above it at full load, but never under 15 °C.

**The tank** holds 1000 kWh. It makes up whatever the chillers don't, so the supply stays at 7 °C until it's spent. Running chillers top it up at up to 500 kW. Under 90%, the plant chooses chillers for 500 kW more than the heat until it's full. Under 50%, the *low tank alarm* comes on, and every available chiller runs until it's back at 90%.

**The choice** is made afresh each second. A chiller is *available* if it has power, is in service, and isn't tripped or resting. The plant's *own choice* is the cheapest combination of available chillers that covers the heat and any refill, in the present weather. If none covers that, it's all of them.

**A start** opens the valves (20 s), runs the condenser pump (5 s), adds the chilled water pump, proves flow (10 s), and then starts the compressor. The chiller makes some cooling while it loads, and is *carrying load* once its whole loading time has passed.

**A release** is the plant's stopping a chiller that it no longer wants. It waits until the replacements have taken over, so a brief dip in the heat stops nothing. After a stop, the pumps run on for 30 s before the valves close.

[NOTES.md](NOTES.md) has the rules that must always hold, such as exactly when a chiller is released or may leave service, and the finer rules.

## Ordering chillers

Your own controller can choose the chillers, by writing an *order* and a time to holding registers 5 and 6. While the plant follows it, the chosen chillers are exactly the ordered ones that are available. They needn't be the cheapest, or cover the heat, and they start and stop by the usual rules. If the controller dies, the time runs out and the plant chooses again. A time of 0 hands control back at once.

An order is *short* when its available chillers have less capacity than the present heat. In each second that a short order is followed and all the chosen chillers are carrying load, the plant looks at the others that are carrying load. It *keeps* the combination of least capacity that, with the chosen ones, covers the highest heat of the last 60 s. It releases every other running chiller that isn't held by its least run time (see below), and drops every other start. If there's no such combination, it gives up nothing. A kept chiller isn't chosen, so it isn't in input register 14, and the order is still short.

The plant follows an order that has time left, except that it overrules it, and goes by its own choice:
- while the low tank alarm is on;
- while a chiller that's out of service is still running and the order is short.

An overruled order stands, its time runs on, and it's followed again as soon as neither reason holds.

An order's time must outlast one step of the clock plus your controller's delay between renewals, both in simulated seconds. At speed 3600, a controller that renews every 10 ms needs more than 36 + 36 s. Allow for hold-ups too, since the server makes up lost time at once.

## The least run time

To prevent short cycling, write a least run time to holding register 7. Each compressor takes that value as it starts, and input register N08 counts it down by one in each later second. The chiller is *held* until the second that brings it to 0. A later write changes no run that's under way, and a start that hasn't reached the compressor can still be dropped.

A held chiller isn't thereby chosen or kept. It shares the load, delays no other chiller's release, and carries on with no new start if it's chosen again.

## Two things to watch for

- **A chiller that you didn't order may start first.** A start that's under way may reach its compressor ahead of the ordered ones while cooling is short. It then counts in the meters, and runs out any least run time. A fresh server begins to start chiller 1 in its first second, so to avoid that, begin at speed 0 and give your order first.
- **Don't reset every trip at once.** The plant only passes over a broken chiller while it's tripped. A controller that resets every trip at once, or writes 0 to coil N00 on every scan, can keep the plant retrying that chiller. Meanwhile sound ones may never start, and one that's out of service may run on.

## Register map

Addresses count from 0. Functions 1 to 6, 15 and 16 are served, for any unit id. N is a chiller's number, so N03 is 203 for chiller 2. Temperatures are signed, in tenths of a °C.

| Holding register | | Range | At first |
|-|-|-|-|
| 0 | The building's heat, kW | 0 to 6000 | 1800 |
| 1 | Outdoor temperature | -400 to 550 | 250 |
| 2 | Relative humidity, % | 0 to 100 | 50 |
| 3 | Write to let that many seconds pass at once. Reads as 0 | 0 to 3600 | |
| 4 | Speed | 0 to 3600 | `--speed` |
| 5 | The order: the chillers that your controller wants. Bit 0 is chiller 1 | 0 to 15 | 0 |
| 6 | The order's time left, in simulated seconds. It counts down to 0, even in an outage | 0 to 65535 | 0 |
| 7 | The least run time, in simulated seconds, for compressors that start from now on | 0 to 3600 | 0 |

| Coil | |
|-|-|
| 0 | Mains power. Write 0 for an outage |
| N00 | Tripped. Write 1 to trip the chiller, and 0 to reset it |
| N01 | A pump is broken |
| N02 | The valves are stuck where they are |
| N03 | Out of service. Writing 1 is refused with exception 4 if the rest couldn't cope |

| Input register | |
|-|-|
| 0, 1, 2, 3 | Supply, return, condenser water and wet-bulb temperatures |
| 4 | Minutes of reserve: how long the tank alone could carry the heat, rounded down. 0 while the empty tank alarm is on, and otherwise 65535 if there's no heat |
| 5 | Minutes that the tank could cover the present shortfall, rounded down. 0 while the empty tank alarm is on, and otherwise 65535 if there's none |
| 6 | Tank charge, tenths of a percent |
| 7 | Cooling being made, kW |
| 8, 9, 10, 11 | Power in all, and for compressors, pumps and fans, tenths of a kW |
| 12 | The demand that the plant's own choice is for: the heat plus any refill, kW |
| 13 | The capacity of the available chillers, kW |
| 14, 15 | The chosen and the running chillers. Bit 0 is chiller 1 |
| 16 | The running towers. Bit 0 is the largest |
| 17, 18 | Simulated seconds, high word first, rolling over to 0 |
| 19 | Who's choosing: 0 the order has no time left, 1 it's followed, 2 it's overruled for the low tank, 3 it's overruled for service alone |
| 20 | The plant's own choice of chillers, even while it follows an order |
| 21, 22 | Electricity used since the program began, tenths of a kWh, high word first, rolling over to 0 |
| N00 | Stage: 0 off, 1 opening valves, 2 starting the condenser pump, 3 proving flow or waiting its turn, 4 loading, 5 carrying load, 6 pump run-on, 7 closing valves |
| N01 | Load, kW |
| N02 | Compressor power, tenths of a kW |
| N03 | Seconds of rest left |
| N04 | Trip: 0 none, 1 no flow, 2 the valves didn't open, 3 by a caller |
| N05, N06 | Capacity and minimum load, kW |
| N07 | Starts of the compressor since the program began, rolling over to 0 |
| N08 | Seconds of the least run time left. 0 while the compressor isn't running |

| Discrete input | |
|-|-|
| 0 to 4 | Alarms: outage, a chiller is tripped, too little capacity for the heat, low tank, and empty tank, which is when it holds nothing |
| 5 | Alarm: the order has time left and is short, whether or not it's overruled |
| N00 to N04 | Valves open, condenser pump on, chilled water pump on, flow proven, compressor running |

Exceptions 1, 2 and 3 are for a bad function, address and value. A request that gets any exception changes nothing, and all the values in one read come from the same instant.

## What's proved and what's tested

The compiler proves these for every state that the plant can be in, whatever is ordered:
- The ten rules that must always hold, in NOTES.md, do hold.
- The chosen chillers, the kept ones and the running towers are the ones described above. A start begins and is dropped just when NOTES.md says, and a chiller loads for its whole loading time.
- A running chiller's load is between its minimum and its capacity.
- Input registers 4, 5, 14, 19 to 22, N07 and N08, and alarms 4 and 5, read as the map says. The low tank alarm is on under 50%, and off from 90%.
- Every value in a holding register's range is accepted. An accepted write does what it asks and nothing else, and the coils and the order change only as NOTES.md says. Any stretch of time, whether a write or the clock lets it pass, is just that many single seconds.
- No number in this project's code overflows, and every reading fits its register.

The proofs have these limits:
- That a choice is reached, and that a chiller leaves service in the end, are proved only so long as callers leave the coils alone. How soon either happens is only tested.
- They stop at the functions that read and write coils and registers, and at one step of the clock. Of the Modbus code, they only say that a request reads or changes the plant at most once, that a read changes nothing, and that a reply fits in a frame.
- They take the equipment's figures from the code's own tables, and "cheapest" from the code's own prices. The electricity is proved to add up input register 8, but that register's power is only tested.
- They assume that every weather has a wet bulb in range, which is checked at run time, and tested for every weather.

These are only tested:
- The program begins with the values in the map and its meters at 0, and exits with the codes above.
- The equipment's figures are those above. The prices agree with a separate model, and the wet bulb with a chart.
- Starts take no longer than they should, the largest goes first, and the pumps run on after a stop.
- The plant settles and recovers, even after chillers have left service or a controller has died, and the tank refills as fast as it should.
- A chiller that doesn't count among the rest, because it was mended too late to finish its start, really would trip.
- The other readings and alarms are right, including each chiller's stage, flow, load and rest, and the low tank alarm between 50% and 90%.
- The clock keeps time at each speed, in steps of the size above, and catches up when it's late.
- The rest of Modbus works: frames, timeouts, which address means what, that a request reaches the right function, and that a refused write of several values is undone.

To check it all, run `stet prove --thorough` and then `stet test --thorough --scripts`.

## The code

In src/, `chiller` is one machine's sequence, and `sequencer` coordinates the four. `planner`, `power` and `sharing` choose and price them, and `operating_point` is the towers and the power at one instant. `plant` joins those with `water`, `weather`, `recent_heat`, `order` and `energy`, and rules/ states what's proved of it, with a file for each subject. `coils`, `holding_registers` and `inputs` are the register map, which `talk` serves in the format of `modbus`. `simulation` holds the shared plant and its clock.

The tests in scenes/ run the whole server on a simulated network, with a file for each subject, and one of them compares the coils with a plain model. watcher.tests mistreats the plant at random while it checks the rules from the registers. test/run.stet tries the built server on real sockets.
