# files: legacy/mvt.py
