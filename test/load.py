#!/usr/bin/env python3
"""Drives the built program, $PROGRAM, with real threads and large arrays."""
import cmath
import json
import math
import os
import random
import resource
import socket
import subprocess
import threading


def start(*options):
    pipe = subprocess.PIPE
    command = [os.environ["PROGRAM"], *options]
    return subprocess.Popen(command, stdin=pipe, stdout=pipe, stderr=pipe, text=True)


def run(lines, *options):
    process = start(*options)
    output, warnings = process.communicate("".join(line + "\n" for line in lines), timeout=300)
    replies = [json.loads(line) for line in output.splitlines()]
    is_any_unmet = any(reply.get("code") == "limit_unmet" for reply in replies)
    assert process.returncode == int(is_any_unmet) and warnings == "", warnings
    check_rules(lines, replies, options)
    return replies


def check_rules(lines, replies, options=()):
    assert sorted(reply["line"] for reply in replies) == list(range(1, len(lines) + 1))
    failed = set()
    for reply in replies:
        kind, *words = lines[reply["line"] - 1].split()
        if reply["type"] == "error":
            assert reply["code"] == "limit_unmet" and "limit" in words
            assert (reply["direction_deg"], reply["limit_db"]) == (float(words[0]), float(words[2]))
        elif kind == "beam":
            weights = reply["weights"]
            assert reply["direction_deg"] == float(words[0])
            zeros = {n for n, weight in enumerate(weights) if weight == 0}
            if "--range" in options:
                spread_db = 20 * math.log10(max(weights) / min(filter(None, weights)))
                assert zeros >= failed and spread_db <= float(options[options.index("--range") + 1])
            else:
                assert zeros == failed
            assert abs(math.fsum(weight * weight for weight in weights) - 1) < 1e-12
            if "limit" in words:
                assert reply["peak_sidelobe_db"] <= reply["limit_db"] == float(words[2])
        elif kind == "fail":
            failed |= set(map(int, words))
        else:
            failed -= set(map(int, words))
        assert reply["failed"] == sorted(failed)


def swept_peak_sidelobe(beam, design_db):
    """Sweeps the sky for a half-wave array, outside the Dolph-Chebyshev main lobe."""
    weights = [cmath.rect(w, math.radians(p)) for w, p in zip(beam["weights"], beam["phases_deg"])]
    stretch = math.cosh(math.acosh(10 ** (-design_db / 20)) / (len(weights) - 1))
    half_width = 2 * math.acos(1 / stretch) / math.pi * (1 + beam.get("widened_pct", 0) / 100)
    center = math.sin(math.radians(beam["direction_deg"]))

    def field(sine):
        turn, total = cmath.exp(1j * math.pi * sine), 0
        for weight in reversed(weights):
            total = total * turn + weight
        return abs(total)

    sines = [step / 10000 for step in range(-10000, 10001)]
    sines = [sine for sine in sines if abs(sine - center) > half_width]
    sines += [center - half_width, center + half_width]
    return 20 * math.log10(max(map(field, sines)) / field(center))


def test_mixed_traffic():
    rng = random.Random(1)
    lines = [
        f"beam {rng.randrange(-60, 61, 10)}"
        if rng.random() < 0.7
        else f"{rng.choice(['fail', 'repair', 'repair'])} {rng.randrange(32)} {rng.randrange(32)}"
        for _ in range(5000)
    ]
    run(lines, "-n", "32", "-j", "4")


def test_limited_beams_are_the_same_whatever_else_is_going_on(*options):
    rng = random.Random(4)
    limits = ["", " limit -20", " limit -30", " limit -30 widen 10", " limit -45 widen 300"]
    lines = [
        f"beam {rng.choice([-55, -20, 0, 20, 55])}{rng.choice(limits)}"
        if rng.random() < 0.8
        else f"{rng.choice(['fail', 'repair'])} {rng.choice([1, 4, 14])}"
        for _ in range(60)
    ]

    # Each batch waits for its replies, or all the reports would overtake all the beams.
    process = start("-n", "32", "-j", "4", *options)
    replies = []
    for first in range(0, len(lines), 10):
        process.stdin.write("".join(line + "\n" for line in lines[first : first + 10]))
        process.stdin.flush()
        replies += [json.loads(process.stdout.readline()) for _ in range(10)]
    assert process.communicate() == ("", "")
    check_rules(lines, replies, options)
    assert {reply["type"] for reply in replies} == {"ack", "beam", "error"}

    for reply in replies:
        if reply["type"] != "ack":
            reports = [f"fail {element}" for element in reply["failed"]]
            alone = run(reports + [lines[reply["line"] - 1]], "-n", "32", *options)[-1]
            assert {**reply, "line": 0, "cached": 0} == {**alone, "line": 0, "cached": 0}


def test_beams_are_served_while_reports_never_stop(limit=""):
    process = start("-n", "128", "-j", "4")
    lines = [f"beam {degrees}{limit}" for degrees in range(8)]
    all_served = threading.Event()

    def report_without_pause():
        rng = random.Random(2)
        process.stdin.write("".join(line + "\n" for line in lines))
        while not all_served.is_set() and len(lines) < 2_000_000:
            lines.append(f"{rng.choice(['fail', 'repair'])} {rng.randrange(20)}")
            process.stdin.write(lines[-1] + "\n")
        process.stdin.close()

    monitor = threading.Thread(target=report_without_pause)
    monitor.start()
    replies, served = [], 0
    for line in process.stdout:
        replies.append(json.loads(line))
        served += replies[-1]["type"] == "beam"
        if served == 8:
            all_served.set()
    monitor.join()
    assert process.wait() == 0
    check_rules(lines, replies)
    assert replies[-1]["type"] == "ack", "a beam had to wait for the reports to end"


def test_a_backlog_longer_than_the_queue():
    replies = run(["beam 5"] * 70_000 + ["fail 1", "beam 5"], "-n", "4")
    assert sum(reply.get("cached", False) for reply in replies) > 69_000


def test_a_full_queue_drains_while_reports_overtake_the_solves():
    """The reader waits for the jobs to make room, so they mustn't be waiting for the reader."""
    rng = random.Random(3)
    lines = []
    for _ in range(3000):
        lines += ["beam 5"] * 24 + [f"{rng.choice(['fail', 'repair'])} {rng.randrange(15)}"]
    run(lines, "-n", "16", "-j", "2")


def test_prediction_matches_a_sweep():
    beam = run(["fail 7 40 41 90", "beam 25"], "-n", "128", "--sidelobe", "-35")[-1]
    assert abs(beam["peak_sidelobe_db"] - swept_peak_sidelobe(beam, -35)) < 0.01


def test_a_limit_holds_on_a_large_array():
    for limit in [-38, -80]:
        beam = run(["fail 7 40", f"beam 25 limit {limit} widen 300"], "-n", "300")[-1]
        swept = swept_peak_sidelobe(beam, -30)
        assert beam["widened_pct"] > 0 and swept <= limit
        assert abs(beam["peak_sidelobe_db"] - swept) < 0.01


def test_a_large_damaged_array_is_fitted_to_the_range():
    lines = ["fail 7 40", "beam 25", "beam 25 limit -20", "beam 25 limit -60 widen 300"]
    options = ["-n", "300", "-j", "1"]
    _, start, _, strict = run(lines, *options)
    _, beam, loose, refused = run(lines, *options, "--range", "20")
    assert strict["type"] == "beam" and refused["code"] == "limit_unmet"

    weights = start["weights"]
    choices = [[min(w, 10 * floor) if w >= floor else 0 for w in weights] for floor in weights]
    kept = max(choices, key=math.fsum)
    assert kept.count(0) > 2 and loose["weights"] == beam["weights"]
    assert math.dist(beam["weights"], [weight / math.hypot(*kept) for weight in kept]) < 1e-14
    assert abs(beam["peak_sidelobe_db"] - swept_peak_sidelobe(beam, -30)) < 0.01


def test_a_range_turns_down_a_large_arrays_end_elements():
    for options, range_db, peak, gain in [
        (["-n", "1024", "--sidelobe", "-20"], 31.5, -14.96, -2.13),
        (["-n", "256"], 15.5, -27.27, -0.63),
    ]:
        [beam] = run(["beam 0"], *options, "--range", str(range_db))
        weights = beam["weights"]
        assert (beam["peak_sidelobe_db"], beam["gain_db"]) == (peak, gain) and 0 not in weights
        assert weights[0] == weights[-1] > max(weights[1:-1])
        assert abs(20 * math.log10(weights[0] / min(weights)) - range_db) < 1e-12


def test_the_largest_array_finds_a_lobe_inside_a_main_lobe_that_fills_the_view():
    """A full grid would take minutes for each of these."""
    options = ["-n", "65535", "--spacing", "0.0000125", "--sidelobe", "-80", "-j", "1"]
    beams = run(["beam 0", "beam 60", "beam 15"], *options)
    assert [beam["peak_sidelobe_db"] for beam in beams] == [None, -13.26, -30.4]


def test_a_large_array_converges():
    [healthy] = run(["beam 0"], "-n", "512", "--sidelobe", "-80")
    assert healthy["peak_sidelobe_db"] == -80


def test_one_dead_element_gets_the_best_taper():
    """`run` also fails if the program warns that the search has stalled."""
    for elements, dead, best_db in [("256", 187, -44.54), ("230", 165, -44.13)]:
        beam = run([f"fail {dead}", "beam 0"], "-n", elements, "--sidelobe", "-45")[-1]
        assert abs(beam["peak_sidelobe_db"] - best_db) <= 0.02
        assert abs(beam["peak_sidelobe_db"] - swept_peak_sidelobe(beam, -45)) < 0.01


def test_a_beam_just_short_of_a_grating_lobes_peak():
    """The search is nearly singular here, and `run` fails if the program warns of a stall."""
    options = ["-n", "321", "--spacing", "0.9999992439953617", "--sidelobe", "-60"]
    assert run(["fail 318", "beam 0"], *options)[-1]["peak_sidelobe_db"] == 0

    _, ahead, *steered = run(["fail 5", "beam 0", "beam 89.9", "beam 89.999"], "-n", "300", "-j", "1")
    assert all(beam["weights"] == ahead["weights"] for beam in steered)


def processor_seconds(lines, *options):
    before = resource.getrusage(resource.RUSAGE_CHILDREN).ru_utime
    replies = run(lines, *options)
    return resource.getrusage(resource.RUSAGE_CHILDREN).ru_utime - before, replies


def test_a_scan_costs_about_one_solve_for_each_job(jobs, *more_options):
    options = ["-n", "384", "-j", str(jobs), *more_options]
    one_solve, [_, alone] = processor_seconds(["fail 5", "beam 0"], *options)
    scan = ["fail 5"] + [f"beam {degrees}" for degrees in range(-60, 61)]
    seconds, [_, *beams] = processor_seconds(scan, *options)

    # That leaves room for a busy machine. Without sharing, it would take 121 solves.
    assert seconds < 4 * jobs * one_solve, f"{seconds} s, where one solve took {one_solve} s"
    assert all(beam["weights"] == alone["weights"] and not beam["cached"] for beam in beams)


def test_a_scan_under_a_limit_costs_about_one_search_for_each_job(jobs, limit, kind, *more_options):
    options = ["-n", "256", "-j", str(jobs), *more_options]
    one_search, [_, alone] = processor_seconds(["fail 5 40", f"beam 0 limit {limit}"], *options)
    scan = ["fail 5 40"] + [f"beam {degrees} limit {limit}" for degrees in range(-45, 46)]
    seconds, [_, *replies] = processor_seconds(scan, *options)

    # That leaves room for a busy machine. Without sharing, it would take 91 searches.
    assert seconds < 4 * jobs * one_search, f"{seconds} s, where one search took {one_search} s"
    assert all(reply["type"] == kind and not reply.get("cached") for reply in replies)
    assert all(reply.get("weights") == alone.get("weights") for reply in replies)


def test_requests_before_a_failed_read_get_their_replies():
    lines = ["fail 3", "beam 0", "beam 10", "beam 20"]
    ours, theirs = socket.socketpair()
    ours.sendall("".join(line + "\n" for line in lines).encode())
    theirs.sendall(b"unread")  # Closing our end with this unread resets the connection.
    ours.close()

    command = [os.environ["PROGRAM"], "-n", "64", "-j", "1"]
    ended = subprocess.run(command, stdin=theirs, capture_output=True, text=True)
    assert ended.returncode == 2
    check_rules(lines, [json.loads(line) for line in ended.stdout.splitlines()])


test_mixed_traffic()
test_limited_beams_are_the_same_whatever_else_is_going_on()
test_limited_beams_are_the_same_whatever_else_is_going_on("--range", "10")
test_beams_are_served_while_reports_never_stop()
test_beams_are_served_while_reports_never_stop(" limit -33")
test_a_backlog_longer_than_the_queue()
test_a_full_queue_drains_while_reports_overtake_the_solves()
test_prediction_matches_a_sweep()
test_a_limit_holds_on_a_large_array()
test_a_large_damaged_array_is_fitted_to_the_range()
test_a_range_turns_down_a_large_arrays_end_elements()
test_the_largest_array_finds_a_lobe_inside_a_main_lobe_that_fills_the_view()
test_a_large_array_converges()
test_one_dead_element_gets_the_best_taper()
test_a_beam_just_short_of_a_grating_lobes_peak()
test_a_scan_costs_about_one_solve_for_each_job(1)
test_a_scan_costs_about_one_solve_for_each_job(4)
test_a_scan_costs_about_one_solve_for_each_job(1, "--range", "10")
test_a_scan_under_a_limit_costs_about_one_search_for_each_job(4, -35, "beam")
test_a_scan_under_a_limit_costs_about_one_search_for_each_job(1, -80, "error")
test_a_scan_under_a_limit_costs_about_one_search_for_each_job(1, -40, "beam", "--range", "20")
test_requests_before_a_failed_read_get_their_replies()
