"""Runs the built program, $PROGRAM, for the scripts in this folder."""
import os
import subprocess


def run(*arguments, piped="", cores=None, stdout=subprocess.PIPE):
    """Returns the finished process, however it ended. `piped` is its standard input."""
    return subprocess.run(
        [os.environ["PROGRAM"], *arguments],
        input=piped, stdout=stdout, stderr=subprocess.PIPE, text=True, timeout=60,
        env={**os.environ, "STET_CORES": str(cores)} if cores else None,
    )


def report_of(*arguments, **options):
    """Returns what a run printed. It has to succeed, with no warning."""
    done = run(*arguments, **options)
    assert (done.returncode, done.stderr) == (0, ""), (done.args, done.returncode, done.stderr)
    return done.stdout


def expect_refusal(done, message):
    assert (done.returncode, done.stdout) == (1, "") and message in done.stderr, done
