{
  "name": "MV Kittiwake",
  "draughts": [0, 1, 2, 4, 6, 8, 10, 12, 15],
  "sections": [
    {"x": 0, "areas": [0, 0, 0, 0, 0, 0, 4.3, 15.7, 42.5]},
    {"x": 5, "areas": [0, 0, 0, 0, 2.2, 13.5, 32, 55.9, 98.8]},
    {"x": 10, "areas": [0, 3.9, 10.6, 30.8, 58, 90.4, 126.6, 165.6, 227.8]},
    {"x": 20, "areas": [0, 11.3, 25.6, 61.3, 103.7, 150.7, 200.7, 252.8, 333.4]},
    {"x": 30, "areas": [0, 19.6, 41.9, 91.8, 146.2, 203.1, 261.4, 320.4, 409.7]},
    {"x": 42, "areas": [0, 26, 53.5, 111.1, 170.2, 229.9, 289.8, 349.7, 439.7]},
    {"x": 56, "areas": [0, 28.3, 57.4, 116.7, 176.5, 236.5, 296.5, 356.4, 446.4]},
    {"x": 130, "areas": [0, 28.3, 57.4, 116.7, 176.5, 236.5, 296.5, 356.4, 446.4]},
    {"x": 146, "areas": [0, 25.7, 52.8, 109.7, 168.2, 227.2, 286.5, 345.8, 434.9]},
    {"x": 158, "areas": [0, 18.6, 39.1, 84.1, 132.5, 182.8, 234.2, 286.2, 364.8]},
    {"x": 168, "areas": [0, 10.4, 22.3, 49.5, 79.9, 112.5, 146.7, 181.8, 235.7]},
    {"x": 175, "areas": [0, 4.6, 10, 22.5, 36.9, 52.6, 69.3, 86.7, 113.6]},
    {"x": 180, "areas": [0, 0.1, 0.4, 1.4, 3, 4.8, 7, 9.4, 13.2]}
  ],
  "lightship": [
    {"name": "Stern", "from": 0, "to": 10, "tonnes": 290},
    {"name": "Aft body", "from": 10, "to": 30, "tonnes": 760},
    {"name": "Machinery", "from": 11, "to": 27, "tonnes": 820},
    {"name": "Accommodation", "from": 13, "to": 27, "tonnes": 430},
    {"name": "Cargo length", "from": 30, "to": 170, "tonnes": 5600},
    {"name": "Bow", "from": 170, "to": 180, "tonnes": 350}
  ],
  "holds": [
    {"name": "Fuel", "from": 22, "to": 30},
    {"name": "Hold 5", "from": 30, "to": 58},
    {"name": "Hold 4", "from": 58, "to": 86},
    {"name": "Hold 3", "from": 86, "to": 114},
    {"name": "Hold 2", "from": 114, "to": 142},
    {"name": "Hold 1", "from": 142, "to": 170},
    {"name": "Aft ballast", "from": 30, "to": 86},
    {"name": "Fore ballast", "from": 114, "to": 170},
    {"name": "Fore peak", "from": 170, "to": 178}
  ],
  "limits": [
    {"x": 0, "shear": 1500, "hogging": 10000, "sagging": 10000},
    {"x": 30, "shear": 4200, "hogging": 55000, "sagging": 45000},
    {"x": 58, "shear": 4600, "hogging": 125000, "sagging": 105000},
    {"x": 114, "shear": 4600, "hogging": 125000, "sagging": 105000},
    {"x": 142, "shear": 4200, "hogging": 80000, "sagging": 65000},
    {"x": 180, "shear": 1500, "hogging": 10000, "sagging": 10000}
  ]
}
