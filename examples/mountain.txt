# The mountain, which stays the same from day to day.
junction Summit
junction Saddle
junction Bowl Floor
junction Midway
junction Village

run Skyline: Summit -> Saddle, 4 min
run Headwall: Summit -> Midway, 7 min
run North Bowl: Summit -> Bowl Floor, 8 min
run The Chutes: Saddle -> Bowl Floor, 5 min
run Larch Glade: Saddle -> Midway, 6 min
run Bowl Road: Bowl Floor -> Village, 9 min
run Main Street: Midway -> Village, 6 min
run Meadow: Midway -> Village, 8 min

lift Summit Chair: Midway -> Summit, 7 min, stops 16:30
lift Bowl T-bar: Bowl Floor -> Saddle, 5 min, stops 16:15
lift Gondola: Village -> Midway, 6 min, stops 16:45
