"""Prints a made-up month of measurements: python3 month.py [SECONDS_BETWEEN_SAMPLES]"""
import math
import random
import sys
from datetime import datetime, timedelta

DAY = 86400
START = datetime(2026, 3, 1)
OUTAGE = range(11 * DAY, 12 * DAY + 9 * 3600)  # The server is off, and comes back restarted.
SENSOR_DOWN = range(22 * DAY, 25 * DAY)
RESTARTS = [5 * DAY + 3 * 3600, OUTAGE.stop, 26 * DAY]
FAN_STALL = range(17 * DAY + 14 * 3600, 17 * DAY + 14 * 3600 + 120)

step = int(sys.argv[1]) if len(sys.argv) > 1 else 60
random.seed(1)
requests = errors = 0
print("time,temperature,requests_total,errors_total,disk_free_gb")
for second in range(0, 31 * DAY, step):
    if second in OUTAGE:
        continue
    if any(restart <= second < restart + step for restart in RESTARTS):
        requests = errors = 0

    daylight = (1 - math.cos(second / DAY * 2 * math.pi)) / 2
    is_weekend = second // DAY % 7 in (0, 6)
    load = (20 + daylight * (60 if is_weekend else 160)) * random.uniform(0.95, 1.05)
    is_stalled = second in FAN_STALL
    requests += round(load * step)
    errors += int(load * step * (0.02 if is_stalled else 0.002) + random.random())
    heat = 38 + load / 12 + random.gauss(0, 0.2) + (18 if is_stalled else 0)

    temperature = "" if second in SENSOR_DOWN else f"{heat:.1f}"
    disk = f"{420 - second % (9 * DAY) / DAY * 14:.2f}" if second % 1800 == 0 else ""
    print(f"{(START + timedelta(seconds=second)).isoformat()}Z,{temperature},{requests},{errors},{disk}")
