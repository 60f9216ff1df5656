#1 example/calibrate.py:16:40: np.median(dark)
   Saves about 1,048,575,995,000,000 operations.
   Move it out of 3 loops, to just before `for f, frame in enumerate(frames)` on line 13.

#2 example/calibrate.py:17:24: flat.mean()
   Saves about 209,715,199,000,000 operations.
   Move it out of 3 loops, to just before `for f, frame in enumerate(frames)` on line 13.

#3 example/calibrate.py:18:48: limb_darkening(y, radius)
   Saves about 6,285,312,000 operations.
   Move it out of 1 loop, to just before `for x in range(width)` on line 15.
   It stays inside `for y in range(height)` on line 14, because line 14 assigns to `y`.

#4 example/calibrate.py:16:40: np.median(dark) * exposures[f]
   Saves about 419,430,000 operations, on top of #1.
   Move it out of 2 loops, to just before `for y in range(height)` on line 14.
   It stays inside `for f, frame in enumerate(frames)` on line 13, because line 13 assigns to `f`.

2 calculations look repeated but can't move. Add --explain to see why.
