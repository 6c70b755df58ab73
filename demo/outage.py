"""Cuts the plant's power for five minutes, and prints how it recovers.

Start the server with --speed 0, and then run: python3 demo/outage.py PORT
"""
import socket
import struct
import sys

STAGES = ["-", "valves", "pump", "proving", "loading", "carrying", "run-on", "closing"]
READ_INPUTS, WRITE_COIL, WRITE_REGISTER = 4, 5, 6

plant = socket.create_connection(("127.0.0.1", int(sys.argv[1]))).makefile("rwb")


def ask(function, address, value):
    plant.write(struct.pack(">HHHBBHH", 1, 0, 6, 1, function, address, value))
    plant.flush()
    _, _, length, _ = struct.unpack(">HHHB", plant.read(7))
    reply = plant.read(length - 1)
    if reply[0] != function:
        sys.exit(f"Modbus exception {reply[1]}")
    return reply


def read(address, count):
    return struct.unpack(f">{count}H", ask(READ_INPUTS, address, count)[2:])


def set_mains(is_on):
    ask(WRITE_COIL, 0, 0xFF00 if is_on else 0)
    print("power on" if is_on else "power off")


def describe_chiller(number):
    stage, load, _, rest = read(100 * number, 4)
    if stage == 0 and rest:
        return f"rest {rest}s"
    return f"{STAGES[stage]} {load or ''}"


def watch(steps, seconds):
    for _ in range(steps):
        ask(WRITE_REGISTER, 3, seconds)
        reserve, _, tank, _, power = read(4, 5)
        high, low = read(17, 2)
        chillers = "".join(f"{describe_chiller(number):15}" for number in range(1, 5))
        print(
            f"{high << 16 | low:6}s {power / 10:6.1f} kW  tank {tank / 10:5.1f}% {reserve:3} min ",
            chillers.rstrip(),
        )


watch(1, 3600)
set_mains(False)
watch(2, 150)
set_mains(True)
watch(10, 20)
watch(12, 120)
