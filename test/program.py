"""What the scripts in this folder share. With no #! line, it isn't run as one."""
import os
import subprocess

HEADING = "id,name,father,mother\n"


def kin(*arguments, table="", exit_code=0, max_seconds=120):
    """Runs the built program, and returns its answer, or its message if it should refuse."""
    command = [os.environ["PROGRAM"], *map(str, arguments)]
    run = subprocess.run(
        command, input=table, capture_output=True, encoding="utf-8", timeout=max_seconds
    )
    assert run.returncode == exit_code, (arguments, run.returncode, run.stderr[:500])
    return run.stderr if exit_code else run.stdout
