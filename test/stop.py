#!/usr/bin/env python3
"""Stops the built program with real signals, and looks at what it leaves behind."""
import contextlib
import os
import pathlib
import random
import signal
import subprocess
import tempfile
import time
from signal import SIGHUP, SIGINT, SIGTERM

STOPS = [SIGINT, SIGTERM, SIGHUP]
OLD = {"i.wav": b"old", "i.csv": b"old"}


def wait_until(condition):
    deadline = time.monotonic() + 120
    while not condition():
        assert time.monotonic() < deadline
        time.sleep(0.001)


@contextlib.contextmanager
def running(arguments, files, ignored=()):
    """Starts the program in a new folder that has these files. Nobody reads what it prints."""

    def set_signals():
        for stop in STOPS:
            signal.signal(stop, signal.SIG_IGN if stop in ignored else signal.SIG_DFL)

    with tempfile.TemporaryDirectory(dir=".") as name:
        folder = pathlib.Path(name)
        for file, data in files.items():
            (folder / file).write_bytes(data)
        with subprocess.Popen(
            [os.environ["PROGRAM"], *arguments.split()],
            cwd=folder, stdout=subprocess.PIPE, stderr=subprocess.PIPE, preexec_fn=set_signals,
        ) as process:
            try:
                yield process, folder
            finally:
                process.kill()


def contents(folder):
    return {file.name: file.read_bytes() for file in folder.iterdir()}


def expect_to_end_by(stop, process):
    process.send_signal(stop)
    assert process.wait(timeout=2) == -stop, process
    assert process.stderr.read() == b"", process


def test_a_stop_while_the_sound_is_written():
    with running("-l 600 -o i.wav --score i.csv", OLD) as (process, folder):
        wait_until(lambda: any(file.stat().st_size > 44 for file in folder.iterdir()))
        expect_to_end_by(SIGINT, process)
        assert contents(folder) == OLD, os.listdir(folder)


def test_a_stop_while_the_longest_hush_is_measured():
    with running("-l 24347 --hush 20", {}) as (process, folder):
        time.sleep(3)
        expect_to_end_by(SIGINT, process)
        assert contents(folder) == {}, os.listdir(folder)


def finished_run(arguments):
    """Returns the files that a run leaves if it isn't stopped, and how long it takes."""
    start = time.monotonic()
    with running(arguments, OLD) as (process, folder):
        assert process.wait() == 0
        return contents(folder), time.monotonic() - start


def test_a_stop_at_any_moment_with_any_outputs():
    contest = "-t 1000 -l 40 --hush 3"
    new, duration = finished_run(f"{contest} -o i.wav --score i.csv")
    os.mkfifo("unopened")
    os.mkfifo("paused")
    reader = os.open("paused", os.O_RDONLY | os.O_NONBLOCK)
    streams = ["-", "../unopened", "../paused"]
    choices = ["-o i.wav", "-o -", "-o i.wav --score i.csv", "-o - --score ../paused"]
    choices += [f"-o i.wav --score {stream}" for stream in streams]
    choices += [f"-o {stream} --score i.csv" for stream in streams]

    draw = random.Random(1)
    for outputs in choices:
        all_new = {name: new[name] if name in outputs else OLD[name] for name in OLD}

        # In the first half of the run, in the second, and once it has ended or is held up.
        for half, stop in enumerate(draw.sample(STOPS, 3)):
            with running(f"{contest} {outputs}", OLD) as (process, folder):
                time.sleep(duration * (half + draw.random()) / 2)
                process.send_signal(stop)
                outcome = (process.wait(timeout=2), contents(folder))
                allowed = [(-stop, OLD), (-stop, all_new), (0, all_new)]
                assert outcome in allowed, (outputs, stop, process.returncode, os.listdir(folder))
    os.close(reader)


def test_a_stop_once_a_paused_reader_holds_the_run_up():
    # The program grows its pipe to 128 KB, and this score is longer than that.
    for outputs, sound_size in [("-o - --score i.csv", 3), ("-o i.wav --score -", 10_584_044)]:
        for stop in STOPS:
            with running(f"-t 1000 -l 60 {outputs}", OLD) as (process, folder):
                process.stdout.read(100)
                time.sleep(0.2)
                assert process.poll() is None, outputs
                expect_to_end_by(stop, process)
                sizes = {name: len(data) for name, data in contents(folder).items()}
                assert sizes == {"i.wav": sound_size, "i.csv": 3}, (outputs, sizes)


def test_a_stop_early_in_the_longest_contests():
    for settings in ["-t 1", "-t 1 --hush 20", "-t 1000", "-t 1000 --hush 20"]:
        for stop, delay in zip(STOPS, [0.1, 0.3, 1]):
            with running(f"-l 24347 {settings} -o i.wav --score i.csv", OLD) as (process, folder):
                time.sleep(delay)
                expect_to_end_by(stop, process)
                assert contents(folder) == OLD, os.listdir(folder)


def test_an_ignored_signal_is_no_stop():
    """As a hangup is under nohup, and Ctrl-C is after a script's &."""
    arguments = "-l 20 -o i.wav --score i.csv"
    new, _ = finished_run(arguments)
    for stop in STOPS:
        with running(arguments, OLD, ignored=[stop]) as (process, folder):
            while process.poll() is None:
                process.send_signal(stop)
                time.sleep(0.01)
            assert (process.returncode, contents(folder)) == (0, new), stop


test_a_stop_at_any_moment_with_any_outputs()
test_a_stop_once_a_paused_reader_holds_the_run_up()
test_a_stop_early_in_the_longest_contests()
test_a_stop_while_the_sound_is_written()
test_a_stop_while_the_longest_hush_is_measured()
test_an_ignored_signal_is_no_stop()
