{
  "name": "Presidency of Veldmark",
  "candidates": ["Ash", "Birch"],
  "regions": [
    {"name": "Coast", "districts": [
      {"name": "Harbor", "stations": [{"id": "H1", "name": "Fish Market"}, {"id": "H2", "name": "Ferry Hall"}]},
      {"name": "Dunes", "stations": [{"id": "D1", "name": "Lighthouse School"}]}
    ]},
    {"name": "Uplands", "districts": [
      {"name": "Moor", "stations": [{"id": "M1", "name": "Wool Exchange"}]}
    ]}
  ]
}
