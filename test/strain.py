#!/usr/bin/env python3
# Checks that the built server files every reading, however busy it is.
from crowd import Crowd


def send_one_after_another(crowd):
    for sensor in range(5000):
        crowd.connect(sensor)
        crowd.send(sensor, 100)
        crowd.close(sensor)
    crowd.check_all_filed()


with Crowd() as crowd:
    send_one_after_another(crowd)
