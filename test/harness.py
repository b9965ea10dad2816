"""Helpers for the scripts that test the built program, $PROGRAM."""
import json
import os
import subprocess
import tempfile
import time
from concurrent.futures import ThreadPoolExecutor
from pathlib import Path
from socket import AF_UNIX, SHUT_WR, socket as Socket

PROGRAM = os.environ["PROGRAM"]
START = int(time.time())


def timestamp(seconds):
    return time.strftime("%Y-%m-%dT%H:%M:%SZ", time.gmtime(seconds))


def ago(hours=0, minutes=0, seconds=0):
    """Returns the time that long before the script started."""
    return timestamp(START - hours * 3600 - minutes * 60 - seconds)


def now():
    return timestamp(time.time())


def becomes_true(test, seconds=30, interval=0.1):
    deadline = time.monotonic() + seconds
    while not test():
        if time.monotonic() > deadline:
            return False
        time.sleep(interval)
    return True


def write_script(path, body):
    # If we wrote it ourselves, another thread's child could have it open, and it couldn't be run.
    script = f"#!/bin/bash\n{body}\n"
    subprocess.run(["sh", "-c", 'cat > "$0" && chmod +x "$0"', path], input=script, text=True, check=True)


class Daemon:
    """A daemon whose retrieval command is the shell script `command`, by default in a new folder.

    `with` starts it, and kills it at the end. Another `with` starts it again on the same state.
    """

    def __init__(self, command, *options, folder=None, name="fetch", socket=None, variable=None):
        self.folder = folder or Path(tempfile.mkdtemp(dir=".")).resolve()
        self.socket = self.folder / (socket or variable or "gapfill.sock")
        self.options = ["--state", f"{name}.state", "--fetch", f"./{name}", *options]
        self.program = [PROGRAM, "--socket", socket] if socket else [PROGRAM]
        if variable:
            self.program = ["env", f"GAPFILL_SOCKET={variable}", *self.program]
        write_script(self.folder / name, command)

    def __enter__(self):
        serve = [*self.program, "serve", *self.options]
        self.process = subprocess.Popen(serve, cwd=self.folder, stderr=subprocess.DEVNULL)
        assert becomes_true(lambda: self.run("status").returncode == 0), "the daemon didn't start"
        return self

    def __exit__(self, *_):
        self.process.kill()
        self.process.wait()

    def run(self, *arguments, stdin=None):
        command = [*self.program, *arguments]
        return subprocess.run(command, cwd=self.folder, input=stdin, capture_output=True, text=True)

    def rows(self, *arguments, stdin=None, code=0):
        """Runs a command that has to exit with `code`, and returns the words of each line."""
        done = self.run(*arguments, stdin=stdin)
        assert done.returncode == code, (arguments, done.returncode, done.stderr)
        return [line.split() for line in done.stdout.splitlines()]

    def connect(self):
        connection = Socket(AF_UNIX)
        connection.connect(os.path.relpath(self.socket))  # The whole path may be too long.
        connection.settimeout(60)
        return connection

    def send(self, data):
        """Sends these bytes to the socket, and returns the reply."""
        with self.connect() as connection:
            connection.sendall(data)
            connection.shutdown(SHUT_WR)
            return read_reply(connection)

    def call(self, request, **fields):
        return self.send(request_line(request, **fields))


def request_line(request, **fields):
    return json.dumps({"request": request, **fields}).encode() + b"\n"


def read_reply(connection):
    return json.loads(connection.makefile().readline())


def run_side_by_side(cases):
    """Each case is a function and its arguments. This fails with a list of all that failed."""
    with ThreadPoolExecutor(len(cases)) as pool:
        runs = [(case, pool.submit(*case)) for case in cases]
    failed = [(check.__name__, *arguments, run.exception()) for (check, *arguments), run in runs if run.exception()]
    assert not failed, "\n".join(map(repr, failed))
