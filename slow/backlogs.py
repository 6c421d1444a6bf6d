#!/usr/bin/env python3
# 5,000 sensors each send a day of readings at once, as after a network outage. It takes minutes, so
# the gate doesn't run it. After `stet build`:
#
#     PROGRAM=$PWD/tmp/main PORT=16601 slow/backlogs.py
import os
import pathlib
import sys
import tempfile

sys.path.append(str(pathlib.Path(__file__).resolve().parents[1] / "test"))
from crowd import Crowd

SENSORS = range(5000)

with tempfile.TemporaryDirectory() as folder:
    os.chdir(folder)
    with Crowd() as crowd:
        for sensor in SENSORS:
            crowd.connect(sensor)
            crowd.send(sensor, 1)
        crowd.check_all_filed()

        for sensor in SENSORS:
            crowd.send(sensor, 1440)
        crowd.check_all_filed()
