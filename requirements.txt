# files: legacy/flat_overlap.py
