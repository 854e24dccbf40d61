# files: legacy/old_ranker.py legacy/plain_ranker.py
