{
  "shifts": [
    {"id": "mon-day", "start": "2027-02-01T07:00:00-05:00", "end": "2027-02-01T19:00:00-05:00",
     "mix": "ambulance", "crew": ["Dee", "Ann", "Fay"]},
    {"id": "wed-day", "start": "2027-02-03T07:00:00-05:00", "end": "2027-02-03T19:00:00-05:00",
     "mix": "ambulance", "crew": ["Gus", "Bob", "Eli"]},
    {"id": "fri-day", "start": "2027-02-05T07:00:00-05:00", "end": "2027-02-05T19:00:00-05:00",
     "mix": "car", "crew": ["Eli", "Cy"]},
    {"id": "fri-night", "start": "2027-02-05T19:00:00-05:00", "end": "2027-02-06T07:00:00-05:00",
     "mix": "car", "crew": ["Dee", "Fay"]}
  ],
  "offers": [
    {"volunteer": "Ann", "shift": "mon-day", "accepts": ["wed-day"]},
    {"volunteer": "Bob", "shift": "wed-day", "accepts": ["fri-day"]},
    {"volunteer": "Cy", "shift": "fri-day", "accepts": ["mon-day"]},
    {"volunteer": "Fay", "shift": "mon-day", "accepts": ["fri-day"]},
    {"volunteer": "Dee", "shift": "fri-night", "accepts": ["wed-day"]},
    {"volunteer": "Gus", "shift": "wed-day", "accepts": ["fri-night"]}
  ]
}
