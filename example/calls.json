{
  "calls": [
    { "title": "Class", "studio": "Main Studio", "start": "10:00", "end": "10:45",
      "cast": ["Corps", "Ana Reyes", "Ben Okafor", "Hana Sato"] },
    { "title": "Pas de deux", "studio": "Main Studio", "start": "10:45", "end": "11:30",
      "cast": ["Ben Okafor", "Cleo Marsh"] },
    { "title": "Act II", "studio": "Stage", "start": "10:50", "end": "13:30",
      "cast": ["Corps", "Ana Reyes"] },
    { "title": "Solo", "studio": "Garden Studio", "start": "13:32", "end": "14:00",
      "cast": ["Ana Reyes"] },
    { "title": "Notes", "studio": "Stage", "start": "16:30", "end": "17:30",
      "cast": ["Ana Reyes", "Ben Okafor"] }
  ]
}
