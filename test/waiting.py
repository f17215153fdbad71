#!/usr/bin/env python3
"""Tests what waits for a solve in the built program, $PROGRAM. A simulated solve takes no time."""
import itertools
import json
import os
import random
import select
import subprocess
import time

# One solve of this many elements takes minutes, so it outlasts any test.
HUGE = "4096"

# One solve of this many takes about a second, which is far longer than a reply from the cache.
LARGE = "512"

# At this spacing, each direction from 0 to 25 degrees poses its own problem, and takes its own solve.
UNSHARED = ["--spacing", "0.35"]


class Worker:
    """A run of the program, which is killed when its test ends."""

    def __init__(self, *options, cores=2):
        self.process = subprocess.Popen(
            [os.environ["PROGRAM"], *options],
            stdin=subprocess.PIPE,
            stdout=subprocess.PIPE,
            bufsize=0,
            env={**os.environ, "STET_CORES": str(cores)},
        )
        os.set_blocking(self.process.stdin.fileno(), False)

    def __enter__(self):
        return self

    def __exit__(self, *_):
        self.process.kill()
        self.process.wait()

    def send(self, *lines):
        unsent = "".join(line + "\n" for line in lines).encode()
        while unsent:
            assert select.select([], [self.process.stdin], [], 20)[1], "it stopped reading"
            unsent = unsent[self.process.stdin.write(unsent) or 0 :]

    def has_reply(self, seconds):
        return bool(select.select([self.process.stdout], [], [], seconds)[0])

    def reply(self, seconds=20):
        assert self.has_reply(seconds), "no reply came"
        return json.loads(self.process.stdout.readline())


def test_a_report_does_not_wait_for_a_solve(cores, limit=""):
    with Worker("-n", HUGE, "-j", "2", cores=cores) as worker:
        worker.send(f"beam 0{limit}", f"beam 10{limit}")
        for element in range(3):
            time.sleep(0.1)  # The solves have to begin before the report is read.
            worker.send(f"fail {element}")
            expected = {"type": "ack", "line": 3 + element, "failed": list(range(element + 1))}
            assert worker.reply() == expected


def test_the_number_of_jobs(jobs, *options, cores):
    """A cached beam overtakes the solves before it, unless they've taken every job."""
    with Worker("-n", LARGE, *UNSHARED, *options, cores=cores) as worker:
        worker.send("beam 0")
        assert not worker.reply(120)["cached"]

        worker.send(*[f"beam {job}" for job in range(1, jobs)], "beam 0")
        assert worker.reply(120)["cached"], f"there are fewer than {jobs} jobs"

        # The other solves are still running, and this one takes the last job.
        worker.send("beam 20", "beam 0")
        assert not worker.reply(120)["cached"], f"there are more than {jobs} jobs"


def test_reading_pauses_once_the_queue_is_full():
    with Worker("-n", HUGE, "-j", "1") as worker:
        # One beam is being solved, and 65,535 are waiting.
        worker.send(*["beam 0"] * 65_536, "fail 0")
        assert worker.reply()["type"] == "ack"

        worker.send("beam 0", "beam 0", "fail 1")
        assert not worker.has_reply(1)


def expect_a_failure_to_overtake_the_backlog(jobs, next_lines):
    """Reports a failure during a long backlog of beams, once `next_lines` has stirred things up."""
    with Worker("-n", "128", *UNSHARED, "-j", str(jobs)) as worker:
        worker.send(*[f"beam {hundredths / 100}" for hundredths in range(2000)])
        served = 0
        while served < 2 * jobs:
            worker.send(*next_lines())
            while worker.has_reply(0.003):
                served += worker.reply()["type"] == "beam"

        worker.send("fail 100")
        served = 0
        while 100 not in (reply := worker.reply())["failed"]:
            served += reply["type"] == "beam"
            # That allows for a few beams from each job, and for those that were in the pipe.
            assert served <= 4 * jobs + 16, f"with {jobs} jobs, the failure waits for the backlog"


def test_a_failure_is_not_held_up_by_flapping_amplifiers():
    flaps = itertools.cycle(["fail 3", "fail 10", "repair 3", "repair 10"])
    expect_a_failure_to_overtake_the_backlog(16, lambda: [next(flaps)])


def test_a_failure_is_not_held_up_by_any_traffic(seed):
    rng = random.Random(seed)
    jobs, beam_share = rng.randint(1, 32), rng.choice([0, 0.2, 0.5])
    flapping = rng.sample(range(100), rng.randint(1, 4))
    flaps = itertools.cycle([f"{verb} {n}" for verb in ["fail", "repair"] for n in flapping])

    def random_line():
        return f"beam {rng.uniform(-90, 90)}" if rng.random() < beam_share else next(flaps)

    expect_a_failure_to_overtake_the_backlog(
        jobs, lambda: [random_line() for _ in range(rng.randint(1, 4))]
    )


test_a_report_does_not_wait_for_a_solve(cores=1)
test_a_report_does_not_wait_for_a_solve(cores=4)
test_a_report_does_not_wait_for_a_solve(cores=1, limit=" limit -40")
test_the_number_of_jobs(1, "--jobs", "1", cores=2)
test_the_number_of_jobs(3, "--jobs", "3", cores=2)
test_the_number_of_jobs(2, cores=2)
test_reading_pauses_once_the_queue_is_full()
test_a_failure_is_not_held_up_by_flapping_amplifiers()
for seed in range(6):
    test_a_failure_is_not_held_up_by_any_traffic(seed)
