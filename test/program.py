"""Runs the built program, $PROGRAM, for all the scripts in test/ and slow/."""
import os
import pathlib
import resource
import subprocess


def run(*arguments, cores=None, cpu_seconds=None, stdout=subprocess.PIPE, redirection=None):
    """Returns the finished process, however it ended. `redirection` is written as for a shell."""
    command = [os.environ["PROGRAM"], *map(str, arguments)]
    if redirection:
        command = ["sh", "-c", f'exec "$@" {redirection}', "sh", *command]

    def limit_cpu():
        resource.setrlimit(resource.RLIMIT_CPU, (cpu_seconds, cpu_seconds))

    return subprocess.run(
        command,
        stdout=stdout,
        stderr=subprocess.PIPE,
        env={**os.environ, "STET_CORES": str(cores)} if cores else None,
        preexec_fn=limit_cpu if cpu_seconds else None,
    )


def output_of(*arguments, **settings):
    """Returns what's printed by a run that has to succeed."""
    process = run(*arguments, **settings)
    assert process.returncode == 0, (arguments, process.returncode, process.stderr)
    return process.stdout.decode()


def kitchen_file(text):
    """Writes a kitchen over the last one, in the working folder, and returns its path."""
    path = pathlib.Path("kitchen.txt")
    path.write_text(text)
    return path
