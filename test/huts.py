#!/usr/bin/env python3
"""Plans large days on which people start at huts that nothing leads to.

They have to ski down from there in any case, so those runs needn't be missed.
"""
from checker import plan_and_check
from days import many_huts_day, one_hut_day

for bases in [[], [1]]:
    headline = plan_and_check(one_hut_day(700).replace(bases=bases)).headline
    assert headline == "COMPLETE: 701 open runs, all cleared by 18:20.", headline

print(plan_and_check(many_huts_day(0)).headline)
