"""How the scripts here run the built program, $PROGRAM, and read its pages."""
import os
import subprocess
from pathlib import Path

PROJECT = Path(__file__).parent.parent
SAMPLE_TABLE = PROJECT / "tables" / "nepali.txt"
BLANK = "\u2800"


def run(manuscript, *options, table=SAMPLE_TABLE, timeout=60):
    """Returns the exit code, the standard output and the standard error."""
    command = [os.environ["PROGRAM"], "--table", table, *options]
    result = subprocess.run(command, input=manuscript.encode(), capture_output=True, timeout=timeout)
    return result.returncode, result.stdout.decode(), result.stderr.decode()


def pages_of(braille):
    """Splits bare pages into the rows of each."""
    return [page.splitlines() for page in braille.split("\f")[:-1]]
