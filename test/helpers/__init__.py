"""What the scripts in test/ and slow/ share. Nothing in this folder is a test itself."""

import sys
from pathlib import Path

# This lets them import from examples/ and legacy/.
sys.path.append(str(Path(__file__).resolve().parents[2]))
