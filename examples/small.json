{
  "night": "22:00-06:00",
  "rooms": ["Room 1", "Room 2", "Room 3"],
  "places": ["West hall", "East hall", "Sluice"],
  "links": [
    {"between": ["West hall", "Room 1"], "loss_db": 20},
    {"between": ["West hall", "Room 2"], "loss_db": 20},
    {"between": ["West hall", "East hall"], "loss_db": 10},
    {"between": ["East hall", "Room 3"], "loss_db": 20},
    {"between": ["East hall", "Sluice"], "loss_db": 10}
  ],
  "workers": [
    {"name": "Ana", "skills": ["porter"], "breaks": ["02:00-02:30"]},
    {"name": "Ben", "skills": ["cleaner"], "shift": "20:00-04:00"}
  ],
  "chores": [
    {"name": "Linen delivery", "at": ["West hall", "East hall"], "decibels": 65, "minutes": 20,
     "window": "23:00-03:00", "skill": "porter"},
    {"name": "West bins", "at": ["West hall"], "decibels": 62, "minutes": 10, "window": "01:30-06:00"},
    {"name": "East bins", "at": ["East hall"], "decibels": 62, "minutes": 10, "window": "03:00-06:00"},
    {"name": "Floor cleaning", "at": ["West hall", "East hall"], "decibels": 70, "minutes": 40,
     "window": "22:30-04:00", "skill": "cleaner"},
    {"name": "Bedpan washer", "at": ["Sluice"], "decibels": 72, "minutes": 15, "window": "00:00-05:00"},
    {"name": "Oxygen delivery", "at": ["East hall"], "decibels": 65, "minutes": 10,
     "fixed": "00:30", "skill": "porter"}
  ]
}
