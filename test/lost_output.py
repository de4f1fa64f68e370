#!/usr/bin/env python3
"""Checks how the built program ends if its plan or its help can't be written."""
import os
import re
import signal
import sys

sys.dont_write_bytecode = True
from kitchens import DEMO
from program import run


def check_lost_output(*arguments):
    """A write that fails is reported, but a closed pipe ends it quietly, as it does other tools."""
    for redirection in ["1</dev/null", ">/dev/full", ">&-"]:
        process = run(*arguments, redirection=redirection)
        assert process.returncode == 3, process
        assert re.fullmatch(b"dinners: the output is incomplete: .*\n", process.stderr), process

    reading_end, writing_end = os.pipe()
    os.close(reading_end)
    process = run(*arguments, stdout=writing_end)
    assert (process.returncode, process.stderr) == (-signal.SIGPIPE, b""), process


for arguments in [[DEMO], [DEMO, "--weeks", "100"], ["--help"], ["-h"], [DEMO, "-n", "1", "-h"]]:
    check_lost_output(*arguments)
