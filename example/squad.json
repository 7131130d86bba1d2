{
  "min_rest": "11h",
  "volunteers": {
    "Ann": ["medic"],
    "Bob": ["medic"],
    "Cy": ["medic"],
    "Dee": ["driver"],
    "Eli": ["driver", "medic"],
    "Fay": ["medic"],
    "Gus": ["driver"]
  },
  "mixes": {
    "ambulance": ["driver", "medic", "medic"],
    "car": ["driver", "medic"]
  }
}
