#!/usr/bin/env python3
"""Makes test/bowls.py's check on the time that bases add, on mountains of each shape and size.

It takes a few minutes. Run it in an empty folder, with the built program's path in PROGRAM.
"""
import os
import sys

sys.path.insert(0, os.path.join(os.path.dirname(__file__), "..", "test"))

from days import bowl_day, face, resort_day, ridge, with_way_out
from timing import check_bases

check_bases(with_way_out(ridge(175, 60), 175, 190))
check_bases(with_way_out(face(1000, 100), 1, 40))
check_bases(bowl_day(0, 130, 350, 60))
largest = resort_day(0, 450, 1000, 100)
for bases in [[0], [449], range(450)]:
    check_bases(largest.replace(bases=bases))
