{
  "loops": {"frames": 200, "y": 1024, "x": 1024},
  "pure": {
    "numpy.median": {"cost": 5000000, "returns": "number"},
    ".mean": {"cost": 1000000, "returns": "number"},
    "limb_darkening": {"cost": 30, "returns": "number"}
  }
}
