#!/usr/bin/env python3
"""Makes test/stranded.py's check on mountains of each shape and size, with few to most runs missed.

It does the same for test/bowls.py's check on the time that bases add.

It takes a few minutes. Run it in an empty folder, with the built program's path in PROGRAM.
"""
import os
import sys

sys.path.insert(0, os.path.join(os.path.dirname(__file__), "..", "test"))

from bowls import check_time
from days import bowl_day, face, resort_day, ridge, with_way_out
from stranded import check_slowdown

check_slowdown(ridge(175, 60), [14, 60])
check_slowdown(ridge(75, 25), [14])
check_slowdown(face(60, 20), [14])
check_slowdown(face(1000, 100), [14, 80])
check_slowdown(resort_day(0, 65, 150, 25), [20, 35])
check_slowdown(resort_day(0, 450, 1000, 100), [20, 40, 60])

check_time(with_way_out(ridge(175, 60), 175, 190))
check_time(with_way_out(face(1000, 100), 1, 40))
check_time(bowl_day(0, 130, 350, 60))
largest = resort_day(0, 450, 1000, 100)
for bases in [[0], [449], range(450)]:
    check_time(largest.replace(bases=bases))
