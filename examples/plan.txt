COMPLETE: 7 open runs, all cleared by 16:27.

Ana: clears 3 runs, 18 min on the move, ends at Village
  16:00-16:04  CLEAR  Skyline      Summit -> Saddle
  16:04-16:10  CLEAR  Larch Glade  Saddle -> Midway
  16:10-16:19  wait                at Midway
  16:19-16:27  CLEAR  Meadow       Midway -> Village  after Headwall (Chloe)

Ben: clears 2 runs, 17 min on the move, ends at Village
  16:00-16:08  CLEAR  North Bowl  Summit -> Bowl Floor
  16:08-16:17  CLEAR  Bowl Road   Bowl Floor -> Village

Chloe: clears 2 runs, 20 min on the move, ends at Village
  16:05-16:12  ride   Summit Chair  Midway -> Summit   stops 16:30
  16:12-16:19  CLEAR  Headwall      Summit -> Midway
  16:19-16:25  CLEAR  Main Street   Midway -> Village  after Larch Glade (Ana)
