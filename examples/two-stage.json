{
  "input_shaft": "input",
  "gears": [
    {"name": "pinion", "shaft": "input", "teeth": 23},
    {"name": "wheel", "shaft": "layshaft", "teeth": 69},
    {"name": "lay-pinion", "shaft": "layshaft", "teeth": 18},
    {"name": "bull-gear", "shaft": "output", "teeth": 77}
  ],
  "meshes": [["pinion", "wheel"], ["lay-pinion", "bull-gear"]],
  "highest_multiple": 6,
  "tolerance_percent": 0.5
}
