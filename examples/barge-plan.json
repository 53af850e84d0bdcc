{
  "name": "Middle first",
  "steps": [
    {"name": "Empty", "manifest": {}},
    {"name": "Fill the middle", "manifest": {"Middle": 6000}},
    {"name": "Fill aft", "manifest": {"Aft": 2000, "Middle": 6000}},
    {"name": "Fill forward", "manifest": {"Aft": 2000, "Middle": 6000, "Fore": 2000}}
  ]
}
