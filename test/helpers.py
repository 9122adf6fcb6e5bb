"""What the scripts share. Each starts in an empty folder, with the built program in $PROGRAM."""
import os
import subprocess

HOUR = 3600


def write(path, size, second=None):
    """Writes a sparse file. `second` sets its modification time, as a change time can't be set."""
    os.makedirs(os.path.dirname(path), exist_ok=True)
    with open(path, "wb") as file:
        file.truncate(size)
    if second is not None:
        os.utime(path, (second, second))


def run(*options):
    """Surveys the folder data."""
    command = [os.environ["PROGRAM"], "data", *options]
    return subprocess.run(command, capture_output=True, check=False)


def output_of(*options, exit_code):
    """Surveys it by modification times, and expects that exit code and no complaint."""
    result = run("--time", "modified", *options)
    assert (result.returncode, result.stderr) == (exit_code, b""), (result.returncode, result.stderr)
    return result.stdout.decode()
