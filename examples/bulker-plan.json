{
  "name": "34,400 t of iron ore",
  "water_density": 1.025,
  "steps": [
    {
      "name": "Arrive in ballast",
      "manifest": {"Aft ballast": 4400, "Fore ballast": 4000, "Fore peak": 600, "Fuel": 600}
    },
    {
      "name": "First pour in 3",
      "manifest": {"Hold 3": 4500, "Aft ballast": 4400, "Fore ballast": 4000, "Fore peak": 600, "Fuel": 600}
    },
    {
      "name": "First pour in 1",
      "manifest": {"Hold 1": 5000, "Hold 3": 4500, "Aft ballast": 4400, "Fore ballast": 2000, "Fuel": 600}
    },
    {
      "name": "First pour in 5",
      "manifest": {"Hold 1": 5000, "Hold 3": 4500, "Hold 5": 5600, "Aft ballast": 2200, "Fore ballast": 2000, "Fuel": 600}
    },
    {
      "name": "Top up 3",
      "manifest": {"Hold 1": 5000, "Hold 3": 7400, "Hold 5": 5600, "Aft ballast": 800, "Fuel": 600}
    },
    {
      "name": "Fill 2",
      "manifest": {"Hold 1": 5000, "Hold 2": 7000, "Hold 3": 7400, "Hold 5": 5600, "Aft ballast": 800, "Fuel": 600}
    },
    {
      "name": "Fill 4",
      "manifest": {"Hold 1": 5000, "Hold 2": 7000, "Hold 3": 7400, "Hold 4": 7000, "Hold 5": 5600, "Fuel": 600}
    },
    {
      "name": "Top up 5",
      "manifest": {"Hold 1": 5000, "Hold 2": 7000, "Hold 3": 7400, "Hold 4": 7000, "Hold 5": 7400, "Fuel": 600}
    },
    {
      "name": "Trim and sail",
      "manifest": {"Hold 1": 5200, "Hold 2": 7000, "Hold 3": 7400, "Hold 4": 7400, "Hold 5": 7400, "Fuel": 600}
    }
  ]
}
