# Who is on the sweep today, and what's closed.
patroller Ana: Summit, starts 16:00
patroller Ben: Summit, starts 16:00
patroller Chloe: Midway, starts 16:05

closed run The Chutes
