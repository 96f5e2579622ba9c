#!/usr/bin/env python3
"""Checks on the built broker what happens when it can't start, and when it's started again."""
import signal
import subprocess

from harness import EXAMPLE_FILE, Broker, Client, command, watcher


def exit_code(train_file):
    return subprocess.run(command(train_file), capture_output=True, timeout=30).returncode


def check_second_broker():
    with Broker() as broker:
        assert exit_code(EXAMPLE_FILE) == 1
        assert exit_code("missing.json") == 2
        assert Client().ask("peaks 1800 690")["reading"] == 1
        broker.stop()


def check_restart():
    with Broker() as broker:
        stand, engineer = Client(), watcher("wheel")
        assert [stand.ask("peaks 1800 690")["reading"] for _ in range(2)] == [1, 2]
        broker.stop(by=signal.SIGINT)
        for reading in (1, 2):
            message = engineer.receive()
            assert (message["type"], message["reading"]) == ("peak", reading)
        assert engineer.read_to_end() == b""

    with Broker() as broker:
        assert Client().ask("peaks 1800 690")["reading"] == 1
        broker.stop()


check_second_broker()
check_restart()
