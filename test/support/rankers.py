"""Imports the two Python rankers from legacy/."""

import sys

from . import PROJECT

sys.path.insert(0, str(PROJECT / "legacy"))

import plain_ranker as original_ranker
import tuned_ranker

__all__ = ["original_ranker", "tuned_ranker"]
