#!/usr/bin/env python3
"""Stops the built program with real signals, and looks at what it leaves behind."""
import contextlib
import os
import pathlib
import signal
import subprocess
import tempfile
import time
from signal import SIGHUP, SIGINT, SIGTERM

STOPS = [SIGINT, SIGTERM, SIGHUP]
OLD = {"i.wav": b"old", "i.csv": b"old"}


def wait_until(condition):
    deadline = time.monotonic() + 120
    while not condition():
        assert time.monotonic() < deadline
        time.sleep(0.001)


@contextlib.contextmanager
def running(arguments, files):
    """Starts the program in a new folder that has these files."""

    def set_signals():
        for stop in STOPS:
            signal.signal(stop, signal.SIG_DFL)

    with tempfile.TemporaryDirectory(dir=".") as name:
        folder = pathlib.Path(name)
        for file, data in files.items():
            (folder / file).write_bytes(data)
        with subprocess.Popen(
            [os.environ["PROGRAM"], *arguments.split()],
            cwd=folder, stdout=subprocess.PIPE, stderr=subprocess.PIPE, preexec_fn=set_signals,
        ) as process:
            try:
                yield process, folder
            finally:
                process.kill()


def contents(folder):
    return {file.name: file.read_bytes() for file in folder.iterdir()}


def expect_to_end_by(stop, process):
    process.send_signal(stop)
    assert process.wait(timeout=2) == -stop, process
    assert process.stderr.read() == b"", process


def test_a_stop_while_the_sound_is_written():
    with running("-l 600 -o i.wav --score i.csv", OLD) as (process, folder):
        wait_until(lambda: any(file.stat().st_size > 44 for file in folder.iterdir()))
        expect_to_end_by(SIGINT, process)
        assert contents(folder) == OLD, os.listdir(folder)


def test_a_stop_while_the_longest_hush_is_measured():
    with running("-l 24347 --hush 20", {}) as (process, folder):
        time.sleep(3)
        expect_to_end_by(SIGINT, process)
        assert contents(folder) == {}, os.listdir(folder)


test_a_stop_while_the_sound_is_written()
test_a_stop_while_the_longest_hush_is_measured()
