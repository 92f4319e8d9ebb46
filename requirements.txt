# files: legacy/drafting.py
