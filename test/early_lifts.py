#!/usr/bin/env python3
"""Checks that a day on which the lifts stop too soon doesn't take much longer to plan."""
from days import face
from timing import check_early_lifts

check_early_lifts(face(350, 60), [14])
