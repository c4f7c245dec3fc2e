"""What the slow scripts share. The gate gives a script its program, a port and an empty folder, and
these are run by hand, so `running` finds its own."""
import contextlib
import os
import pathlib
import sys
import tempfile

PROJECT = pathlib.Path(__file__).resolve().parent.parent
sys.path.insert(0, str(PROJECT / "test"))

import built_server
from built_server import call, day, join, timed

# This takes four bytes, so it makes the largest text that a limit in characters allows.
EMOJI = "\N{CARD INDEX DIVIDERS}"


@contextlib.contextmanager
def running():
    """Runs what `stet build` wrote, in a folder that's removed afterward."""
    os.environ.setdefault("PROGRAM", str(PROJECT / "tmp/main"))
    os.environ.setdefault("PORT", "8089")
    with tempfile.TemporaryDirectory() as scratch:
        os.chdir(scratch)
        with built_server.running():
            yield
