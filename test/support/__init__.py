"""What the scripts in test/, slow/ and bench/ share.

A script in test/ finds this package beside it. One in another folder has to add test/ to `sys.path` first.
"""

from pathlib import Path

PROJECT = Path(__file__).resolve().parents[2]
