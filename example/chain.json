{"pure": {"numpy.median": {"cost": 5000, "returns": "number"}}}
