# Reviews

## 2027-01-08, after the least run time
**No bug was found.** All of this was tried on the built server, over real sockets.

- **The rules.** 1.8 million seconds of random heat, weather, orders, least run times, outages, faults and service requests, with the whole map read after each second. A separate checker compared flow, rests, the gap between starts, releases, N08, who chooses, the tank, the meter and the prices with README.md and NOTES.md. It saw 2,905 starts, 724 releases and 2,928 service requests.
- **Modbus.** Every address for each read function, every unit id, every transaction id as a connection's first frame, and 200,000 odd requests. Frames sent a byte at a time, ahead of a bad header and before a half close. Silence for 57 s and for 60 s.
- **Several callers.** 900 connections at once, and 2,000 races between two service requests that each count on the other's chiller. A year of hour-long steps sent at once took 68 s, and held up another caller for 59 ms at most.
- **The clock and restarts.** Speeds 1, 7 and 3600, each with the process frozen for 8 s. A shutdown while busy, a restart on the same port, bad speeds and the demo.

### For the owner to decide
Each of these follows NOTES.md, but could hurt a user. Each begins on a fresh server at speed 0.

1. **A chiller can be released from an overheated building, which then never cools.** Wait 3600 s and write 1 to coil 103, which is accepted. Set the heat to 6000 and wait 3600 s, and then to 2900 and wait 60 s. Chiller 1 is released with the tank empty and the supply at 8.9 °C. The rest have exactly 2900 kW, so a day later both are the same. A new request in that state is refused, since it needs 500 kW to spare. Should the release wait for that margin too?
2. **A small order can end up running all four chillers.** Set the heat to 600, order 8 and set the time to 65535. After about 5 hours the low tank starts every chiller. Then the order is followed again, but it's short, so none is released. Until its time runs out, 13 hours later, the plant makes 1180 kW and draws 299 kW, where its own choice draws 101 kW. Should chillers that are neither ordered nor needed be released?
3. **A short order keeps unwanted pumps running.** Wait 3600 s, order 14 with a time of 65535, wait 1 s and order 0. Chillers 2, 3 and 4 sit at stage 3 for 18 hours, drawing 58 kW, though chiller 1 covers the heat. Should such a start be dropped after a while?
4. **A chiller that wasn't ordered can start first, and is then kept.** Set the least run time to 3600, wait 1 s, and order 6 with a time of 65535. At 37 s chiller 1 starts ahead of the ordered ones, and it runs for an hour while register 19 reads 1. At the default speed, a controller that connects a second late gets this, and it counts in its meters. Should ordered chillers start first?
5. **The reserve reads as unlimited when the tank is empty.** Cut the power, wait 3600 s and set the heat to 0. Register 4 reads 65535, with the tank empty and the supply at 18.5 °C. Should it read 0 then?
