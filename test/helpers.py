"""What the Python scripts here share. It has no #! line, so it isn't run as a test."""
import os
import resource
import subprocess

PROGRAM = os.environ["PROGRAM"]


def reach(*arguments, script=None, code=0, timeout=None, stdout=subprocess.PIPE):
    """Runs the built program, checks its exit code, and returns what it printed."""
    command = [PROGRAM, *arguments]
    ran = subprocess.run(command, input=script, text=True, stdout=stdout, timeout=timeout)
    assert ran.returncode == code, (arguments, ran.returncode)
    return ran.stdout


def cpu_seconds(*arguments, script=None):
    """Runs the built program, which has to succeed, and returns the processor time that it took."""
    before = sum(resource.getrusage(resource.RUSAGE_CHILDREN)[:2])
    reach(*arguments, script=script, stdout=subprocess.DEVNULL)
    return sum(resource.getrusage(resource.RUSAGE_CHILDREN)[:2]) - before
