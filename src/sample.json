{
  "channels": ["House", "Left", "Mid", "Right", "Back", "Cyc", "Sun", "Moon", "Lamp", "Fire", "Door", "Flash"],
  "cues": [
    {"number": "1", "label": "Preset", "fade": 3,
     "levels": [ 100, null, null, null, null,   30, null, null, null,   20, null, null]},
    {"number": "2", "label": "House to half", "fade": 4,
     "levels": [  50, null, null, null, null, null, null, null, null, null, null, null]},
    {"number": "3", "label": "House out", "fade": 3,
     "levels": [   0, null, null, null, null,    0, null, null, null, null, null, null]},
    {"number": "4", "label": "Afternoon", "fade": 5,
     "levels": [null,   70,   85,   70,   50,   90,  100, null, null, null, null, null]},
    {"number": "5", "label": "Slow sunset", "fade": 30,
     "levels": [null,   25,   30,   25,   20,   15,    0, null, null, null, null, null]},
    {"number": "6", "label": "Nora's lamp", "fade": 1.5,
     "levels": [null,   60, null, null, null, null, null, null,   80, null, null, null]},
    {"number": "6.5", "label": "Stoke fire", "fade": 4,
     "levels": [null, null, null,   45, null, null, null, null, null,   75, null, null]},
    {"number": "7", "label": "Moonrise", "fade": 20,
     "levels": [null, null, null, null,   40, null, null,   70, null, null, null, null]},
    {"number": "8", "label": "Lightning", "fade": 0,
     "levels": [null, null, null, null, null, null, null, null, null, null, null,  100]},
    {"number": "9", "label": "Flash dies", "fade": 0.8,
     "levels": [null, null, null, null, null, null, null, null, null, null, null,    0]},
    {"number": "10", "label": "The stranger", "fade": 2,
     "levels": [null, null,   55, null, null, null, null, null, null, null,   90, null]},
    {"number": "11", "label": "Lamp blown", "fade": 0,
     "levels": [null,   10, null, null, null, null, null, null,    0, null, null, null]},
    {"number": "12", "label": "Embers", "fade": 12,
     "levels": [null,    0,    0,   15,    0, null, null, null, null,   30,    0, null]},
    {"number": "13", "label": "Blackout", "fade": 4,
     "levels": [null,    0,    0,    0,    0,    0, null,    0, null,    0,    0, null]},
    {"number": "14", "label": "Curtain call", "fade": 2,
     "levels": [null,  100,  100,  100,   80,   60, null, null, null, null, null, null]},
    {"number": "15", "label": "House up", "fade": 6,
     "levels": [ 100,    0,    0,    0,    0,   30, null, null, null, null, null, null]}
  ]
}
