# The old module only uses Python's standard library.
# files: legacy/dispatch.py
