#!/usr/bin/env python3
"""Makes test/early_lifts.py's check on mountains of each shape and size, missing few to most runs.

It takes a few minutes. Run it in an empty folder, with the built program's path in PROGRAM.
"""
import os
import sys

sys.path.insert(0, os.path.join(os.path.dirname(__file__), "..", "test"))

from days import face, resort_day, ridge
from timing import check_early_lifts

check_early_lifts(ridge(175, 60), [14, 60])
check_early_lifts(ridge(75, 25), [14])
check_early_lifts(face(60, 20), [14])
check_early_lifts(face(1000, 100), [14, 80])
check_early_lifts(resort_day(0, 65, 150, 25), [20, 35])
check_early_lifts(resort_day(0, 450, 1000, 100), [20, 40, 60])
