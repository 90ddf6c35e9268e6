# files: legacy/old_attribution.py
