#!/usr/bin/env python3
"""3 GB of verdicts, saved with 32 MB of memory, need about all of 1,024 open files."""
import sys
from pathlib import Path

sys.path.append(str(Path(__file__).resolve().parent.parent / "test"))
from open_files import check_long_history

check_long_history("long-history", limit=1024, count=50_000)
