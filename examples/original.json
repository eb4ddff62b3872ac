{
  "camera": {"focal_length_mm": 50, "sensor_along_mm": 36, "sensor_across_mm": 54},
  "boundary": [[430100, 5210100], [432300, 5210100], [432300, 5211300], [430500, 5211300], [430100, 5210900]],
  "required_photos": 2,
  "lines": [
    {"heading": 90, "photos": [
      {"name": "L1-01", "east": 429900, "north": 5210330, "altitude": 1400},
      {"name": "L1-02", "east": 430180, "north": 5210330, "altitude": 1400},
      {"name": "L1-03", "east": 430460, "north": 5210330, "altitude": 1400},
      {"name": "L1-04", "east": 430740, "north": 5210330, "altitude": 1400},
      {"name": "L1-05", "east": 431020, "north": 5210330, "altitude": 1400},
      {"name": "L1-06", "east": 431300, "north": 5210330, "altitude": 1400},
      {"name": "L1-07", "east": 431580, "north": 5210330, "altitude": 1400},
      {"name": "L1-08", "east": 431860, "north": 5210330, "altitude": 1400},
      {"name": "L1-09", "east": 432140, "north": 5210330, "altitude": 1400},
      {"name": "L1-10", "east": 432420, "north": 5210330, "altitude": 1400}
    ]},
    {"heading": 270, "photos": [
      {"name": "L2-01", "east": 432420, "north": 5211070, "altitude": 1400},
      {"name": "L2-02", "east": 432140, "north": 5211070, "altitude": 1400},
      {"name": "L2-03", "east": 431860, "north": 5211070, "altitude": 1400},
      {"name": "L2-04", "east": 431580, "north": 5211070, "altitude": 1400},
      {"name": "L2-05", "east": 431300, "north": 5211070, "altitude": 1400},
      {"name": "L2-06", "east": 431020, "north": 5211070, "altitude": 1400},
      {"name": "L2-07", "east": 430740, "north": 5211070, "altitude": 1400},
      {"name": "L2-08", "east": 430460, "north": 5211070, "altitude": 1400},
      {"name": "L2-09", "east": 430180, "north": 5211070, "altitude": 1400},
      {"name": "L2-10", "east": 429900, "north": 5211070, "altitude": 1400}
    ]}
  ]
}
