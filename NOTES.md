# Notes

## Open questions about the spec

- **Does the upper rate limit the atrium too?** We assume so. It limits each chamber, and is
  measured from that chamber's last beat, whether that was paced or sensed.
- **What does "between beats" mean?** We assume the instant after a ventricular beat, where one
  timing cycle ends and the next begins. So a new upper rate that has been accepted doesn't govern
  the cycle that's already running.
- **Is there one pacemaker, or one for each connection?** We assume one, which all consoles share.
  Otherwise nobody could see temporary settings revert.

## Rules that must always hold

1. The pacemaker never paces a chamber faster than the upper rate, not even by a millisecond.
2. The pacemaker never lets the ventricle wait longer than the lower rate allows.
3. A signal inside a blanking period never restarts a timer, or changes any later decision.
4. Contradictory settings never take effect, and a refused change alters nothing.
5. Settings change all together, and only between beats.
6. Temporary settings never outlast the console that made them, and never become permanent.
7. A console gets events in order, and never misses one without being told.
