import numpy as np

def calibrate(frames, dark, exposures):
    total = 0
    for f in range(20):
        for y in range(100):
            t = exposures[f]
            for x in range(100):
                scaled = dark * t
                level = np.median(scaled)
                total += frames[f, y, x] - level
    return total
