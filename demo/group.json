{
  "stations": ["rock", "pop", "gold"],
  "song_gap_minutes": 60,
  "artist_gap_minutes": 15,
  "clocks": [
    {"station": "rock", "slots": ["hit", "rock", "rock", "rock"]},
    {"station": "pop", "slots": ["pop", "hit", "pop"]},
    {"station": "pop", "hours": [6, 7, 8], "slots": ["hit", "pop"]},
    {"station": "gold", "slots": ["gold"]},
    {"station": "gold", "hours": [22, 23], "slots": ["gold", "calm", "gold"]}
  ]
}
