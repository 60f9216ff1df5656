import math

import numpy as np


def limb_darkening(y, radius):
    return 1 - 0.6 * (1 - math.sqrt(max(0, 1 - (y / radius) ** 2)))


def calibrate(frames, exposures, dark, flat, radius):
    height, width = dark.shape
    out = np.zeros((len(frames), height, width))
    for f, frame in enumerate(frames):
        for y in range(height):
            for x in range(width):
                signal = frame[y, x] - np.median(dark) * exposures[f]
                gain = flat.mean() / flat[y, x]
                out[f, y, x] = signal * gain / limb_darkening(y, radius)
    return out


def remove_streaks(image):
    for y in range(image.shape[0]):
        row = image[y]
        for x in range(image.shape[1]):
            row[x] -= np.median(image)
