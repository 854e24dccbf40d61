# files: legacy/tuned_ranker.py legacy/plain_ranker.py
