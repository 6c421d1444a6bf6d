#!/usr/bin/env python3
# Checks that the built server files every reading, however busy it is.
import random
import signal
import threading

from crowd import Crowd


def send_one_after_another(crowd):
    for sensor in range(5000):
        crowd.connect(sensor)
        crowd.send(sensor, 100)
        crowd.close(sensor)
    crowd.check_all_filed()


# Sensors come, send and go in waves of drawn sizes. Before some, the server is paused, as on a busy
# machine, so that they have to wait however fast this one is.
def send_waves(crowd, draw):
    for _ in range(4):
        resume = threading.Timer(draw.choice([0, 1, 6]), crowd.server.send_signal, [signal.SIGCONT])
        crowd.server.send_signal(signal.SIGSTOP)
        resume.start()

        most_readings = draw.choice([1, 30, 200])
        share_that_leave = draw.choice([0, 0.5, 1])
        for sensor in draw.sample(range(5000), draw.choice([50, 1000, 3000])):
            if sensor not in crowd.sockets:
                crowd.connect(sensor)
            crowd.send(sensor, draw.randint(1, most_readings))
            if draw.random() < share_that_leave:
                crowd.close(sensor)
        resume.join()
    crowd.check_all_filed()


with Crowd() as crowd:
    send_one_after_another(crowd)

for seed in range(3):
    print("waves from seed", seed, flush=True)
    with Crowd() as crowd:
        send_waves(crowd, random.Random(seed))
