#!/usr/bin/env python3
"""Makes test/huts.py's checks on more days.

It takes a few minutes. Run it in an empty folder, with the built program's path in PROGRAM.
"""
import os
import sys

sys.path.insert(0, os.path.join(os.path.dirname(__file__), "..", "test"))

from huts import check_many_huts, check_one_hut

check_one_hut(800, [], "18:40")
check_one_hut(990, [], "19:20")
for seed in range(1, 7):
    check_many_huts(seed)
