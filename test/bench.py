"""The large input that several scripts share."""
import subprocess
import sys
from pathlib import Path

GENERATOR = Path(__file__).resolve().parent.parent / "bench/collection.py"


def write_collection(name):
    """Saves the bench collection, which has 60,000 characters, as this file."""
    Path(name).write_bytes(subprocess.check_output([sys.executable, GENERATOR]))
