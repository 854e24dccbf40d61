# files: legacy/old_ranker.py
