# Reviews

## 2027-01-08, after the least run time
**No bug was found.** All of this was tried on the built server, over real sockets.

- **The rules.** 1.8 million seconds of random heat, weather, orders, least run times, outages, faults and service requests, with the whole map read after each second. A separate checker compared flow, rests, the gap between starts, releases, N08, who chooses, the tank, the meter and the prices with README.md and NOTES.md. It saw 2,905 starts, 724 releases and 2,928 service requests.
- **Modbus.** Every address for each read function, every unit id, every transaction id as a connection's first frame, and 200,000 odd requests. Frames sent a byte at a time, ahead of a bad header and before a half close. Silence for 57 s and for 60 s.
- **Several callers.** 900 connections at once, and 2,000 races between two service requests that each count on the other's chiller. A year of hour-long steps sent at once took 68 s, and held up another caller for 59 ms at most.
- **The clock and restarts.** Speeds 1, 7 and 3600, each with the process frozen for 8 s. A shutdown while busy, a restart on the same port, bad speeds and the demo.

### For the owner to decide
Each of these follows NOTES.md, but could hurt a user. Each begins on a fresh server at speed 0.

1. **A chiller can be released from an overheated building, which then never cools.** Wait 3600 s and write 1 to coil 103, which is accepted. Set the heat to 6000 and wait 3600 s, and then to 2900 and wait 60 s. Chiller 1 is released with the tank empty and the supply at 8.9 °C. The rest have exactly 2900 kW, so a day later both are the same. A new request in that state is refused, since it needs 500 kW to spare. Should the release wait for that margin too?
2. **A small order can end up running all four chillers.** Set the heat to 600, order 8 and set the time to 65535. After about 5 hours the low tank starts every chiller. Then the order is followed again, but it's short, so none is released. Until its time runs out, 13 hours later, the plant makes 1180 kW and draws 299 kW, where its own choice draws 101 kW. Should chillers that are neither ordered nor needed be released?
3. **A short order keeps unwanted pumps running.** Wait 3600 s, order 14 with a time of 65535, wait 1 s and order 0. Chillers 2, 3 and 4 sit at stage 3 for 18 hours, drawing 58 kW, though chiller 1 covers the heat. Should such a start be dropped after a while?
4. **A chiller that wasn't ordered can start first, and is then kept.** Set the least run time to 3600, wait 1 s, and order 6 with a time of 65535. At 37 s chiller 1 starts ahead of the ordered ones, and it runs for an hour while register 19 reads 1. At the default speed, a controller that connects a second late gets this, and it counts in its meters. Should ordered chillers start first?
5. **The reserve reads as unlimited when the tank is empty.** Cut the power, wait 3600 s and set the heat to 0. Register 4 reads 65535, with the tank empty and the supply at 18.5 °C. Should it read 0 then?

## 2027-01-08, a second look
**No bug was found.** This looked where the review above didn't, again on the built server.

- **Old registers.** With no least run time, 60,000 random writes over 6.8 million seconds read the same as on the build from before that ticket.
- **Faults.** Each chiller's pump and valves, broken at each second of a start and mended after 14 different waits. In all 4,480 cases, it counted among the rest exactly if it went on to carry load. Chiller 4 also recovered from an outage or any of its coils at each second of a start, a run and a stop.
- **Settling and weather.** 900 six-hour runs at heats on the edges of each combination's capacity, in mild and extreme weather, with and without outages and least run times. Once the tank was full, the power was within 0.35 kW of the cheapest by README.md's figures. All 96,051 weathers gave a wet bulb within 0.3 °C of another formula's.
- **The clock.** It kept time under 50 to 200 busy callers, and made up a two-minute freeze at speed 3600 in about a second.
- **Connections.** First frames in pieces that begin like HTTP or TLS, writes cut short, callers who hang up at once or never read, a limit of 64 files, and good and bad listening addresses. Memory didn't grow over 1.8 million requests and 20,000 connections.

### For the owner to decide
Neither breaks NOTES.md, but each could hurt a user. Each begins on a fresh server at speed 0.

6. **At a high speed, a live controller loses its order however often it renews it.** Order 6 with a time of 3600, and wait 600 s. Set the time to 60 and the speed to 3600, and write 60 again every 2 ms, which should be about 7 simulated seconds. But time passes in jumps of 360 s, a tenth of the speed, so the order runs out in each jump. After five simulated hours, chillers 2 and 3 have each started 25 times, and chiller 1 is running alone. At speed 500 the same controller keeps its order, and they start once. So the meters blame the controller for the clock. Should the jumps be smaller, or README.md say that an order's time has to be longer than one?
7. **A controller that resets trips at once can keep a chiller that's out of service running.** Wait 3600 s, set the heat to 1300, and write 1 to coils 201 and 103, which are accepted. Then write 0 to coil 200 before each second. A day later chiller 1 is still running, and chillers 3 and 4, which could cover the heat, have never started. The plant keeps choosing chiller 2, whose pump is broken. Without the resets, chiller 1 is released after 214 s. A controller that just writes coils 200 to 203 on every scan does the same. README.md leaves this out of what's proved ("so long as callers leave the coils alone"). Should a chiller whose start has failed be passed over for a while?

## The owner's answers
Questions 1, 2, 3, 5 and 6 were faults, and are fixed. Questions 4 and 7 stay as they are, and README.md warns of both.
