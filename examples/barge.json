{
  "name": "Box barge",
  "draughts": [0, 10],
  "sections": [
    {"x": 0, "areas": [0, 200]},
    {"x": 100, "areas": [0, 200]}
  ],
  "lightship": [
    {"name": "Hull", "from": 0, "to": 100, "tonnes": 2000}
  ],
  "holds": [
    {"name": "Aft", "from": 0, "to": 25},
    {"name": "Middle", "from": 25, "to": 75},
    {"name": "Fore", "from": 75, "to": 100}
  ],
  "limits": [
    {"x": 0, "shear": 2000, "hogging": 50000, "sagging": 40000},
    {"x": 100, "shear": 2000, "hogging": 50000, "sagging": 40000}
  ]
}
