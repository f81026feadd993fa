{
  "stations": ["rock", "pop", "gold"],
  "song_gap_minutes": 60,
  "artist_gap_minutes": 15
}
