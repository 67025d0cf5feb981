{
  "house": {"crews": 2, "lobby_capacity": 250},
  "screens": [
    {"name": "Sala 1", "seats": 280, "cleaning_minutes": 20},
    {"name": "Sala 2", "seats": 180, "cleaning_minutes": 15},
    {"name": "Sala 3", "seats": 180, "cleaning_minutes": 15},
    {"name": "Sala 4", "seats": 120, "cleaning_minutes": 15},
    {"name": "VIP", "seats": 48, "cleaning_minutes": 25}
  ],
  "films": [
    {"title": "Guardianes del Nopal", "minutes": 128, "promise": {"dubbed": 28, "subtitled": 14, "spanish": 0}},
    {"title": "La Casa del Cenote", "minutes": 97, "promise": {"dubbed": 0, "subtitled": 0, "spanish": 28}},
    {"title": "Axolotl y sus amigos", "minutes": 88, "promise": {"dubbed": 21, "subtitled": 0, "spanish": 0}},
    {"title": "Medianoche en Oslo", "minutes": 142, "promise": {"dubbed": 0, "subtitled": 21, "spanish": 0}}
  ],
  "showings": [
    {"film": 0, "version": "dubbed", "screen": 0, "day": 0, "start": 780, "percent_full": 60},
    {"film": 0, "version": "dubbed", "screen": 0, "day": 0, "start": 945, "percent_full": 60},
    {"film": 0, "version": "dubbed", "screen": 0, "day": 0, "start": 1110, "percent_full": 60},
    {"film": 0, "version": "dubbed", "screen": 0, "day": 0, "start": 1275, "percent_full": 60},
    {"film": 1, "version": "spanish", "screen": 1, "day": 0, "start": 840, "percent_full": 55},
    {"film": 1, "version": "spanish", "screen": 1, "day": 0, "start": 980, "percent_full": 55},
    {"film": 1, "version": "spanish", "screen": 1, "day": 0, "start": 1115, "percent_full": 55},
    {"film": 1, "version": "spanish", "screen": 1, "day": 0, "start": 1305, "percent_full": 55},
    {"film": 1, "version": "spanish", "screen": 1, "day": 0, "start": 1455, "percent_full": 55},
    {"film": 2, "version": "dubbed", "screen": 2, "day": 0, "start": 720, "percent_full": 50},
    {"film": 2, "version": "dubbed", "screen": 2, "day": 0, "start": 850, "percent_full": 50},
    {"film": 2, "version": "dubbed", "screen": 2, "day": 0, "start": 940, "percent_full": 50},
    {"film": 0, "version": "subtitled", "screen": 2, "day": 0, "start": 1150, "percent_full": 50},
    {"film": 0, "version": "subtitled", "screen": 2, "day": 0, "start": 1330, "percent_full": 50},
    {"film": 3, "version": "subtitled", "screen": 3, "day": 0, "start": 785, "percent_full": 40},
    {"film": 3, "version": "subtitled", "screen": 3, "day": 0, "start": 960, "percent_full": 40},
    {"film": 3, "version": "subtitled", "screen": 3, "day": 0, "start": 1180, "percent_full": 40},
    {"film": 3, "version": "subtitled", "screen": 4, "day": 0, "start": 785, "percent_full": 75},
    {"film": 3, "version": "subtitled", "screen": 4, "day": 0, "start": 970, "percent_full": 75},
    {"film": 3, "version": "subtitled", "screen": 4, "day": 0, "start": 1230, "percent_full": 75}
  ]
}
