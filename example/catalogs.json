[
  {"name": "Atlas", "phrases": true, "max_near": 10, "subjects": "hierarchy", "exclusions": true},
  {"name": "Beacon", "max_near": 5, "subjects": "headings", "exclusions": true, "max_length": 170},
  {"name": "Cairn", "phrases": true, "max_length": 40}
]
